part of report

proof fn joined_has_each_part(parts: [[u8]]) {
  claim every part in parts { parts.join("").contains(part) }
  decreases parts.size

  if parts.size > 0 {
    spec before = parts[..parts.size - 1].join("")
    joined_has_each_part(parts[..parts.size - 1])
    prove parts.join("") == before + parts[parts.size - 1]
  }
}

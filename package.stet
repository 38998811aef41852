stet 55 sha384:26ddffcae810c9e652173bd82c143449b901fbec22662ef3d37be99e9c436ea6b13803723d2f2c6d0cbd96cded67af8a

// A link may lead anywhere, so reading has no limit. Nothing may be written, run or contacted.
limits src/main.stet
  may read anything
  only src/walk may use system.any_path

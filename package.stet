stet 55 sha384:26ddffcae810c9e652173bd82c143449b901fbec22662ef3d37be99e9c436ea6b13803723d2f2c6d0cbd96cded67af8a

// All that this program may access. If its code needs more, stet check says what to add.
limits src/main.stet
  may run nothing
  // The book may be a link, which wouldn't be followed if its folder could be edited.
  may edit $--book, $XDG_STATE_HOME/carousel/book, $LOCALAPPDATA/carousel/book
  may edit $HOME/.local/state/carousel/book
  // This is to see whether the folder has to be made.
  may read $XDG_STATE_HOME/carousel, $LOCALAPPDATA/carousel, $HOME/.local/state/carousel
  only src/shelf, test/large_book may use files

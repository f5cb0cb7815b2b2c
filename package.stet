stet 55 sha384:26ddffcae810c9e652173bd82c143449b901fbec22662ef3d37be99e9c436ea6b13803723d2f2c6d0cbd96cded67af8a

// All that this program may access. If its code needs more, stet check says what to add.
limits src/main.stet
  may listen on $--listen
  may read $BACKUP_SENT
  may edit $--data, data
  nobody may use saved_state.Tx.skip_proof

  // A station's code calls none of the record's methods itself, even one that's new.
  only src/board, src/fault, src/privacy, src/reaction, src/reports, src/view may use src/state.stet except src/state.State.rules

  // It only calls the views that src/privacy.stet has a proof for.
  only src/privacy may use src/view.stet except src/view.welcome, src/view.next_batch, src/view.frame_line, src/view.own_frames, src/view.send

stet 55 sha384:26ddffcae810c9e652173bd82c143449b901fbec22662ef3d37be99e9c436ea6b13803723d2f2c6d0cbd96cded67af8a

// All that this program may access. If its code needs more, stet check says what to add.
limits src/main.stet
  may listen on ($HOST or 127.0.0.1):($PORT or 8080)
  may read $BACKUP_SENT
  // `including` lets an operator link a subfolder to another disk, which they name in MORE_DATA.
  may edit ($DATA or data) including $MORE_DATA
  // The proved rules in src/state.stet cover every change.
  nobody may use saved_state.Tx.skip_proof

  // Who declined a request or stayed silent is for choosing its holder, and reaches a reply only
  // through a team's history.
  only src/choosing, src/dispatch, src/promises may use src/requests.Request.was_declined_by, src/requests.Request.was_ignored_by, src/requests.Request.was_ignored
  only src/state may use src/requests.Request.keeps_declines_of
  only src/candidates, src/dispatch, src/reasons may use src/choosing.stet except src/choosing.Points.total
  only src/dispatch may use src/reasons.Reason.new

stet 55 sha384:26ddffcae810c9e652173bd82c143449b901fbec22662ef3d37be99e9c436ea6b13803723d2f2c6d0cbd96cded67af8a

// All that this program may access.
limits src/main.stet
  may listen on $--listen
  may read $--lanes, $BACKUP_SENT
  may edit $--data
  only src/lot may use src/lane.Lane.push, src/lane.Lane.pull_from
  only src/commands may use src/state.State.save_lot
  only src/handhelds may use settings.Secret.expose
  nobody may use saved_state.Tx.skip_proof

// This script builds a lot of its own, which is why it may put cars straight into lanes.
limits test/largest.stet
  may edit data, lanes.json
  may read $BACKUP_SENT
  may connect to 127.0.0.1:$PORT
  may run $PROGRAM *
  only test/largest may use exec.any_program
  only src/lot, test/largest may use src/lane.Lane.push
  only src/commands, test/largest may use src/state.State.save_lot

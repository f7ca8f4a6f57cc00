stet 55 sha384:26ddffcae810c9e652173bd82c143449b901fbec22662ef3d37be99e9c436ea6b13803723d2f2c6d0cbd96cded67af8a

// All that this program may access. If its code needs more, stet check says what to add.
limits src/main.stet
  may listen on 127.0.0.1:($PORT or 8080)
  // The store looks for its last backup's receipt here, but only if an operator sets this.
  may read $BACKUP_SENT
  may edit ($DATA or data)
  // Every change has to be proved to keep the rules in src/rules.stet.
  nobody may use saved_state.Tx.skip_proof
  // TOKENS is read in the one module that checks the form of its tokens.
  only src/tokens may use config.tokens_from_env, settings.Secret.expose

// The only way to change the saved tournament, as package.stet ensures. The store's own rules can't
// tell who asked for a change, so the rules about who may do what are applied here.
import server/rules
import ./access { Credential }
import ./commands
import ./protocol { Command }
import ./state { database, State }

// Returns the reply, once the change is on disk.
pub fn save(credential: Credential, command: Command) -> Text {
  database.change(rules.no_caller(), (state, tx) => {
    // The whole change is checked, for this command and the caller that the credential stands for.
    claim if succeeds {
      any State.check_rights(now, was, checked, asked, _) returned _ {
        identical(was, old state)
          and identical(now, state)
          and credential.caller(old state) returns sender
          and sender == checked
          and asked == command
      }
    }

    caller = credential.caller(state)
    before = copy state
    reply = commands.run(edit state, caller, command)
    state.check_rights(before, caller, command, edit tx)
    reply
  })
}

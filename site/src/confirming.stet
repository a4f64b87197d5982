// How a guide confirms a group or a proposal. They're asked first, and their first try fails if it
// has changed since the screen was loaded. `calls.deciding_on` won't do, since it can forget a
// change when they save something else.
import calls { CallError, Seen }
import widgets/dialog
import ./sign_in

// What the guide is shown, and how often a refusal or a sign-in has loaded it again.
data Screen<T> { shown: T?, refusals: Int, sign_ins: Int }

pub helper confirming<T: Owned + Copy + Equal>(shown: T?) {
  var has_changed = false  // This stays true if it changes back.
  var refusals = 0
  live screen = Screen { shown, refusals: @refusals, sign_ins: sign_in.sign_ins_since_load }
  var last_screen: Screen<T>? = none

  // A refusal or a sign-in brings the screen up to date, so a change that comes with one counts as
  // loaded. Only a refusal also forgets the changes that came before it.
  task watch_for_changes {
    restart on @screen

    last = replace(edit @last_screen, @screen) else return
    if @screen.refusals != last.refusals {
      @has_changed = false
    } else if @screen.sign_ins == last.sign_ins and @screen.shown != last.shown {
      @has_changed = true
    }
  }

  // `named` is what the question is about. After a change this sends none instead, which the server
  // always refuses. That brings the screen up to date, so the next try works.
  pub fn ask_and_send(named: T, question: Str, detail: Str, send: fn(Seen<T?>) fails CallError) {
    is_sure = await dialog.confirm(question, detail: detail, accept: "Confirm", decline: "Not yet")
    if not is_sure { return }

    // allow(unchecked-edit): `has_changed` does that job.
    await send(Seen.of(if @has_changed { none } else { some(named) })) catch error {
      if error.code == "changed_elsewhere" { @refusals += 1 }
      fail error
    }
  }
}

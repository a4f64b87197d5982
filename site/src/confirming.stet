// Has a guide's first try fail if the group or the proposal has changed since the screen was
// loaded. `calls.deciding_on` won't do, since it can forget a change when they save something else.
import calls { CallError, Seen }
import ./sign_in

pub helper confirming<T: Owned + Copy + Equal>(shown: T?) {
  var known: T? = shown
  var has_changed = false  // This stays true if it changes back.
  var refusals = 0

  // What comes with a refusal or a sign-in counts as loaded. These tasks take it before the last
  // one looks, which `try_with` couldn't, as it only has `shown` from when it was called.
  task start_over {
    restart on @refusals

    (@known, @has_changed) = (shown, false)
  }

  task catch_up {
    restart on sign_in.count

    @known = shown
  }

  task notice_change {
    restart on shown

    if shown != @known { @has_changed = true }
  }

  // `named` is what the guide was asked about. After a change this sends none instead, which the
  // server always refuses. That brings the screen up to date, so the next try works.
  pub fn try_with(named: T?, send: fn(Seen<T?>) fails CallError) {
    // allow(unchecked-edit): `has_changed` does that job.
    await send(Seen.of(if @has_changed { none } else { named })) catch error {
      if error.code == "changed_elsewhere" { @refusals += 1 }
      fail error
    }
  }
}

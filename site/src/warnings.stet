// Tells the player of a link or a save that couldn't be read.
import widgets/toasts
import ./cup/heats
import ./practice/friend
import ./practice/logbooks
import ./state/plans

// This draws nothing itself, since the warnings are toasts.
pub view Warnings() {
  task warn_of_damaged_link {
    if friend.is_link_damaged {
      toasts.show("That challenge link is damaged, so there's no friend to race.", kind: :warning)
    }
  }

  task warn_of_unreadable_runs {
    run while logbooks.is_unreadable

    warn_of_loss("Your saved runs couldn't be read, so the logbooks start afresh.")
  }

  task warn_of_unreadable_plans {
    run while plans.is_unreadable

    warn_of_loss("Your saved plans couldn't be read, so they start afresh.")
  }

  task warn_of_unreadable_cup {
    run while heats.is_unreadable

    warn_of_loss("Your saved Cup couldn't be read, so it starts afresh, with no best total.")
  }
}

// This stays until it's dismissed, since it may come while the player is in another tab.
fn warn_of_loss(message: Str) { toasts.show(message, kind: :warning, duration: 0s) }

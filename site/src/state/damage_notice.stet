// Tells the student about saved work that couldn't be read.
import widgets/toasts
import ../notebook { Damage }

// `is_unreadable` says that something was saved, and that none of it could be read.
pub fn show(damage: Damage, is_unreadable: Bool) {
  titles = damage.set_aside.map(damaged => "“{damaged.exercise().title}”")
  notice: Text = match titles {
    [title] => "The saved work for {title} couldn't be read, so it starts afresh."
    [_, ..] =>
      "The saved work for these couldn't be read, so they start afresh: {titles.join(", ")}."
    [] if is_unreadable => "Your saved work couldn't be read, so the lab starts afresh."
    [] if damage.is_garbled => "Part of your saved work couldn't be read. The rest is kept."
    [] => return
  }

  toasts.show(notice, kind: :warning, duration: 0s)
}

// A page that can't reach the server can't tell whether an absence has ended. So until it's back in
// touch, it hides whatever the user only has as a stand-in.
import notices { Notice, Notices }

pub live is_lost = notices.all.any(says_lost)

fn says_lost(notice: Notice) -> Bool { notice.kind is :out_of_date | :saved_but_out_of_date }

// Stet's own notice can be dismissed, which would bring back what's hidden.
pub view LostNotice() {
  <Notices status>
    view show(notice) {
      if says_lost(notice) { <p class="alert warning">{notice.text}</p> }
    }
  </Notices>
}

pub view Withheld() {
  <p class="empty">"What you're covering is hidden until this page reaches the server again."</p>
}

// A page that can't reach the server can't tell whether an absence has ended. So until it's back in
// touch, it hides whatever the user only has as a stand-in.
import notices { Notice, Notices }
import tab
import ../../src/pulse
import ../../src/routing { Named }

// Whether to hide something that belongs to these people. A conversation belongs to its two, and a
// briefing to whoever is away. If the user isn't one of them, they only have it as a stand-in.
pub fn hides(belongs_to: [Named], my_id: Str) -> Bool {
  @is_lost and not belongs_to.any(it => it.id == my_id)
}

// Stet's notice is often quicker, but doesn't come while an unanswered save holds up the queries.
live is_lost = @is_silent or notices.all.any(says_lost)

const longest_silence = 30s

var heard_at = Clock.now()
var is_silent = false

// Timers stop while a device sleeps, and its date can be set back, so this goes by both.
task time_silence {
  restart on @heard_at

  @is_silent = false
  began = Clock.monotonic()
  while max(Clock.now() - @heard_at, Clock.monotonic() - began) < longest_silence {
    await sleep(1s)
  }

  @is_silent = true
}

// The beat comes with the screen's other results, so they're up to date whenever it changes.
pub view Listen(beat: Int) {
  task hear_beat {
    restart on beat

    @heard_at = Clock.now()
  }

  // A tab in the background isn't kept up to date. It asks for itself, so that someone who comes
  // back to it still has their place.
  task ask_for_beat {
    run while not tab.visible and not @is_silent

    loop {
      _ = await Server.pulse.beat() catch _ { return }
      @heard_at = Clock.now()
      await sleep(10s)
    }
  }
}

fn says_lost(notice: Notice) -> Bool { notice.kind is :out_of_date | :saved_but_out_of_date }

// Stet's own notice can be dismissed, which would bring back what's hidden.
pub view LostNotice() {
  <Notices status>
    view show(notice) {
      if says_lost(notice) { <p class="alert warning">{notice.text}</p> }
    }
  </Notices>
}

pub view Withheld() {
  <p class="empty">"What you're covering is hidden until this page reaches the server again."</p>
}

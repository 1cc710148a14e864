// The ways into a wild mine.
import locale
import ../code { Code, MineSize }
import ../game

pub view TodaysMine(on.choose: Code, ...button) {
  var today = todays_code()

  // One long sleep until midnight would be late after the device had slept, or changed its zone.
  task watch_calendar {
    loop {
      await sleep(1s)
      @today = todays_code()
    }
  }

  <button class="primary today" on.click={on.choose(@today)} ...>
    "Today's mine: {@today.name()}"
  </button>
}

fn todays_code() -> Code {
  Code.of_day(locale.local_date(Clock.now()) else panic("a browser knows its own time zone"))
}

pub view NewMine(on.choose: Code) {
  <div class="new-mine" role="group" aria-label="New mine">
    <span>"New mine"</span>
    for size in MineSize.all {
      <button
        aria-label="New mine, size {size.letter}, {size.chambers} chambers"
        on.click={on.choose(game.new_code(size))}
      >
        <strong>{size.letter}</strong><small>"{size.chambers} chambers"</small>
      </button>
    }
  </div>
}

pub view CodeField(on.choose: Code) {
  var typed = ""
  var is_refused = false

  <form
    on.submit={if Code.read(@typed) is some(code) { on.choose(code) } else { @is_refused = true }}
  >
    <label for="code">"Code"</label>
    <input
      id="code"
      placeholder="M-42"
      autocomplete="off"
      autocapitalize="characters"
      spellcheck="false"
      aria-invalid={@is_refused}
      value={edit @typed}
      on.input={@is_refused = false}
    />
    <button>"Open"</button>
    <p class="danger" role="alert">
      if @is_refused {
        "That isn't a code. It's S, M or L, and then a number from 1 to 9999, such as M-42."
      }
    </p>
  </form>
}

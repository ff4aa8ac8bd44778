// Anyone who confirms an address can call the server, so nothing that they send may cost much.
import server/scenarios
import ./main { play }
import ./office { colleague, staff }

with scenarios

test "a search for thousands of words is refused" {
  play(() => {
    kim = colleague("kim")
    _ = kim.asks(staff("ann"), "Printer")
    words = "printer ".repeat(5_000)
    expect kim.client.post("/_calls/inbox/search", "\{\"words\": \"{words}\", \"count\": 1}")
        .status()
      == 400
  })
}

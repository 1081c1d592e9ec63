// Reads the lists in an overview or a card as short texts, which a scene can compare whole.
import server/scenarios { Reply }

// Who is over the limit, and their minutes of driving, as in "bo 270".
pub fn over_limit_in(reply: Reply) -> List<Text> {
  items_at(reply, "over_limit").map(over => {
    "{reply.text_at("{over}.driver")} {reply.int_at("{over}.driving_minutes")}"
  })
}

// Who is past their shift end, and by how many minutes, as in "ann 110".
pub fn past_shift_in(reply: Reply) -> List<Text> {
  items_at(reply, "past_shift").map(over => {
    "{reply.text_at("{over}.driver")} {reply.int_at("{over}.minutes_over")}"
  })
}

// The driver of each request that's unbooked.
pub fn unbooked_in(overview: Reply) -> List<Text> {
  items_at(overview, "unbooked").map(request => overview.text_at("{request}.driver"))
}

// Every takeover, chain by chain, as in "01:00 N1 sam".
pub fn takeovers_in(overview: Reply) -> List<Text> {
  items_at(overview, "chains")
    .flat_map(chain => items_at(overview, "{chain}.takeovers"))
    .map(link => ["at", "bus", "driver"].map(field => overview.text_at("{link}.{field}")).join(" "))
}

// Who has the bus at this position, as in "ann 22:30-00:00".
pub fn drivers_of(overview: Reply, bus: Int) -> List<Text> {
  items_at(overview, "buses.{bus}.drivers").map(stint => {
    (from, until) = (overview.text_at("{stint}.from"), overview.text_at("{stint}.until"))
    "{overview.text_at("{stint}.driver")} {from}-{until}"
  })
}

// The path of each item in the list at this path.
pub fn items_at(reply: Reply, list: Str) -> List<Text> {
  List.filled_by(reply.int_at("{list}.size"), index => "{list}.{index}")
}

// Puts searches and loans into words, and adds them up.
import printf
import unicode
import ./chart { Route }
import ./hints { Hops }
import ./names { Name }
import ./network { Booking, Handover, Network }
import ./search { Search, Visit }

pub table Purpose | asking: Str      | success: Str {
  find            | "asks for"       | "Found at"
  borrow          | "asks to borrow" | "Borrowed from"
}

pub type Report {
  text: Text = "",
  found: Int = 0,
  gave_up: Int = 0,
  out_of_leads: Int = 0,
  not_searched: Int = 0,
  visits: Int = 0,
  wasted: Int = 0,
  unanswered: Int = 0,
  has_borrow: Bool = false,
  loans: Int = 0,
  returns: Int = 0,
}

pub fn Report.new() -> Report { Report {} }

// `title` is the search's title as it was typed.
pub fn Report.add_search(edit self, purpose: Purpose, title: Str, search: Search) {
  @add_heading(purpose, search.home, title)
  @add_table(trail_rows(search))

  outcome = match search.status {
    :found(route, confirmation) => {
      @found += 1
      distance = if route.via.is_empty() {
        "on its own shelves"
      } else {
        "{route.via.size.with_noun("hop")} away"
      }

      "{purpose.success} {confirmation.holder}, {distance}."
    }
    :gave_up => {
      @gave_up += 1
      "Gave up: the budget is spent, with a lead still untried."
    }
    :out_of_leads => {
      @out_of_leads += 1
      "Out of leads."
    }
    :asking(_) => panic("only a search that has ended is reported")
  }

  wasted = search.wasted_visits()
  unanswered = search.trail.count(visit => visit.answer is none)
  @visits += search.trail.size
  @wasted += wasted
  @unanswered += unanswered
  @add_line("  {outcome} {visit_counts(search.trail.size, wasted, unanswered)}.")
  if purpose is :find
      and search.status is not :found(_, _)
      and search.first_on_loan is some(holder) {
    @add_line("  On loan at {holder}.")
  }
}

pub fn Report.add_offline_request(edit self, purpose: Purpose, home: Name, title: Str) {
  @not_searched += 1
  @add_heading(purpose, home, title)
  @add_line("  Not searched: {home} is offline.")
}

pub fn Report.add_booking(edit self, booking: Booking) {
  match booking {
    :lent(_) => @loans += 1
    :waiting(lender, number) =>
      @add_line("  Waiting at {lender}, number {number.with_commas()} in line.")
    :nothing => {}
  }
}

pub fn Report.add_return(edit self, home: Name, title: Str, lender: Name) {
  @returns += 1
  @add_line("{home} returns \"{title}\" to {lender}.")
}

pub fn Report.add_no_loan(edit self, home: Name, title: Str) {
  @add_line("{home} has no loan of \"{title}\".")
}

pub fn Report.add_pass(edit self, from: Name, to: Name, title: Str, handover: Handover) {
  match handover {
    :passed(lender) => {
      @returns += 1
      @loans += 1
      @add_line("{from} passes \"{title}\" to {to}, on loan from {lender}.")
    }
    :refused(lender, objection) => {
      reason = match objection {
        :awaited => "a reader is waiting for it at {lender}"
        :withdrawn => "{lender} has more copies out than it owns"
      }

      @add_line("{from} can't pass \"{title}\" to {to}, because {reason}.")
    }
    :no_loan => @add_no_loan(from, title)
  }
}

pub fn Report.add_served(edit self, lender: Name, title: Str, rooms: [Name]) {
  @loans += rooms.size
  for room in rooms {
    @add_line("{lender} lends \"{title}\" to {room}, which was waiting.")
  }
}

pub fn Report.add_canceled(edit self, lender: Name, title: Str, rooms: [Name]) {
  for room in rooms { @add_line("{lender} cancels {room}'s wait for \"{title}\".") }
}

// Call this after each line of the script. If it printed anything, a blank line follows.
pub fn Report.end_paragraph(edit self) {
  if not @text.is_empty() and not @text.ends_with("\n\n") { @add_line("") }
}

// Adds the totals, and how full the network's hints are, and returns the whole report.
pub fn Report.finish(edit self, network: Network) -> Text {
  requests = @found + @gave_up + @out_of_leads + @not_searched
  var outcomes = "{@found.with_commas()} found, {@gave_up.with_commas()} gave up, "
    + "{@out_of_leads.with_commas()} out of leads"
  if @not_searched > 0 { outcomes += ", {@not_searched.with_commas()} not searched" }
  @add_line("{requests.with_noun("request")}: {outcomes}.")
  @add_line("{visit_counts(@visits, @wasted, @unanswered)}.")
  if @has_borrow {
    @add_line(
      "Loans: {@loans.with_commas()} made, {@returns.with_commas()} returned, "
        + "{network.open_waits().with_commas()} waiting."
    )
  }

  @add_line(
    "Hints of {network.shape.bits.with_noun("bit")} are {percent_full(network, 1)}% full at one hop, "
      + "{percent_full(network, 2)}% at two and {percent_full(network, 3)}% at three."
  )
  @text
}

fn Report.add_heading(edit self, purpose: Purpose, home: Name, title: Str) {
  if purpose is :borrow { @has_borrow = true }
  @add_line("{home} {purpose.asking} \"{title}\"")
}

// The table would leave direction marks out, so they're replaced first, as on any other line.
fn Report.add_table(edit self, rows: [List<Text>]) {
  safe_rows = rows.map(row => row.map(cell => printf.replace_control_chars(cell)))
  for line in unicode.format_table(safe_rows, [:right]).lines() { @add_line("  {line}") }
}

fn Report.add_line(edit self, line: Str) {
  @text += printf.replace_control_chars(line)
  @text += "\n"
}

fn visit_counts(visits: Int, wasted: Int, unanswered: Int) -> Text {
  counts = "{visits.with_noun("visit")}, {wasted.with_commas()} wasted"
  if unanswered == 0 { counts } else { "{counts} ({unanswered.with_commas()} unanswered)" }
}

fn trail_rows(search: Search) -> List<List<Text>> {
  var rows = List<List<Text>>()
  for index, visit in search.trail {
    if index > 0 and turning_point(search.trail[index - 1].route, visit.route) is some(name) {
      rows.push(["", "back to {name}"])
    }

    var row: List<Text> = [
      "{index + 1}",
      visit.route.stops().join(" > "),
      "hinted at {visit.hinted.with_noun("hop")}",
      describe_answer(visit),
    ]
    if search.is_wasted(visit) { row.push("wasted") }
    rows.push(row)
  }

  rows
}

// Returns the library that a search backs out to between two visits, or none if it goes straight
// on.
fn turning_point(previous: Route, next: Route) -> Name? {
  stops = previous.stops()
  for index, stop in stops {
    // Both start at the reading room, so they never differ at index 0.
    if next.via.get(index) != stop { return stops[index - 1] }
  }

  none
}

fn describe_answer(visit: Visit) -> Text {
  match visit.answer {
    some(:held(_)) => "has it"
    some(:on_loan(_)) => "on loan"
    some(:not_here(_)) => "not here"
    none => "no answer"
  }
}

// Returns the share of one layer's bits that are set, over all the hints that libraries hold.
fn percent_full(network: Network, hops: Hops) -> Text {
  var set = 0, total = 0
  for _, library in network.libraries {
    for _, neighbor in library.neighbors.by_name {
      set += neighbor.layer(hops).heard.filter.count()
      total += network.shape.bits
    }
  }

  (if total == 0 { 0.0 } else { 100.0 * F64(set) / F64(total) }).to_fixed(1)
}

// Runs a script's lines on a simulated network.
import ./bloom { Title }
import ./neighbors { Name }
import ./network { Network }
import ./report { Purpose, Report }
import ./script { Mistake, Statement }

pub type Session {
  network: Network,
  budget: Size,
  are_hints_paused: Bool = false,
  report: Report = Report(),
}

pub fn Session.new(take network: Network, budget: Size) -> Session { Session { network, budget } }

pub fn Session.run_line(edit self, line: [u8]) {
  if script.parse(line) is some(statement) { @run(statement) }
  @report.end_paragraph()
}

// Returns the report on all the requests.
pub fn Session.finish(edit self) -> Text {
  @catch_up()
  @report.finish(@network)
}

fn Session.run(edit self, statement: Statement) {
  match statement {
    :library(name) => {
      if @network.libraries.has(name) { fail Mistake { message: "\"{name}\" is declared twice" } }
      @network.add_library(name)
    }
    :link(first, second) => {
      @check_declared(first)
      @check_declared(second)
      if first == second {
        fail Mistake { message: "\"{first}\" can't be its own neighbor" }
      }

      @network.link(first, second)
    }
    :add(name, title) => {
      @check_declared(name)
      @network.add_title(name, Title(title))
    }
    :copies(name, copies, title) => {
      @check_declared(name)
      @report.add_served(name, title, @network.set_copies(name, Title(title), copies))
    }
    :remove(name, title) => {
      @check_declared(name)
      canceled = @network.remove_title(name, Title(title))
        else fail Mistake { message: "\"{name}\" doesn't hold \"{title}\"" }

      @report.add_canceled(name, title, canceled)
    }
    :find(name, title) => {
      @check_declared(name)
      @request(:find, name, title)
    }
    :borrow(name, title) => {
      @check_declared(name)
      @request(:borrow, name, title)
    }
    :return_copy(name, title) => {
      @check_declared(name)
      if @network.return_copy(name, Title(title)) is some((lender, served)) {
        @report.add_return(name, title, lender)
        @report.add_served(lender, title, served)
      } else {
        @report.add_no_loan(name, title)
      }
    }
    :pass(from, to, title) => {
      @check_declared(from)
      @check_declared(to)
      if from == to {
        fail Mistake { message: "\"{from}\" can't pass a book to itself" }
      }

      @report.add_pass(from, to, title, @network.pass_copy(from, to, Title(title)))
    }
    :offline(name) => {
      @check_declared(name)
      @catch_up()
      @network.take_offline(name)
    }
    :online(name) => {
      @check_declared(name)
      @network.bring_online(name)
    }
    :budget(visits) => @budget = visits
    :pause_hints => {
      @catch_up()
      @are_hints_paused = true
    }
    :resume_hints => @are_hints_paused = false
  }
}

fn Session.request(edit self, purpose: Purpose, home: Name, title: Str) {
  if not @network.is_online(home) {
    @report.add_offline_request(purpose, home, title)
    return
  }

  @catch_up()
  match purpose {
    :find => @report.add_search(purpose, title, @network.search(home, Title(title), @budget))
    :borrow => {
      (search, booking) = @network.borrow(home, Title(title), @budget)
      @report.add_search(purpose, title, search)
      @report.add_booking(booking)
    }
  }
}

// A script reads as if hints spread after every line. They're really exchanged only before a line
// that reads them or stops them spreading, so that a long catalog costs one exchange.
fn Session.catch_up(edit self) {
  if not @are_hints_paused { @network.exchange_hints() }
}

fn Session.check_declared(self, name: Name) {
  if not @network.libraries.has(name) {
    fail Mistake { message: "there's no library called \"{name}\" above this line" }
  }
}

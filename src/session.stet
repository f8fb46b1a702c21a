// Runs a script's lines on a simulated network.
import ./names { Name, Names }
import ./network { Network }
import ./report { Purpose, Report }
import ./script { Mistake, Statement }
import ./titles { Title }

pub type Session {
  network: Network,
  names: Names = Names(),
  budget: Size,
  report: Report = Report(),
}

pub fn Session.new(take network: Network, budget: Size) -> Session { Session { network, budget } }

pub fn Session.run_line(edit self, line: [u8]) {
  var statement = script.parse(line) else return
  statement.replace_names(typed => @declared_name(typed))
  @run(statement)
  @report.end_paragraph()
}

// Returns the report on all the requests.
pub fn Session.finish(edit self) -> Text {
  @network.exchange_hints()  // The totals say how full all the hints are.
  @report.finish(@network)
}

// Runs a statement whose names are spelled as they were declared.
fn Session.run(edit self, statement: Statement) {
  match statement {
    :library(name) => {
      if not @names.declare(name) { fail Mistake { message: "\"{name}\" is declared twice" } }
      @network.add_library(name)
    }
    :link(first, second) => {
      if first == second {
        fail Mistake { message: "\"{first}\" can't be its own neighbor" }
      }

      @network.link(first, second)
    }
    :book(:add, name, title) => @network.add_title(name, Title(title))
    :book(:remove, name, title) => {
      canceled = @network.remove_title(name, Title(title))
        else fail Mistake { message: "\"{name}\" doesn't hold \"{title}\"" }

      @report.add_canceled(name, title, canceled)
    }
    :book(:find, name, title) => @request(:find, name, title)
    :book(:borrow, name, title) => @request(:borrow, name, title)
    :book(:return_copy, name, title) => {
      if @network.return_copy(name, Title(title)) is some((lender, served)) {
        @report.add_return(name, title, lender)
        @report.add_served(lender, title, served)
      } else {
        @report.add_no_loan(name, title)
      }
    }
    :copies(name, copies, title) =>
      @report.add_served(name, title, @network.set_copies(name, Title(title), copies))
    :pass(from, to, title) => {
      if from == to {
        fail Mistake { message: "\"{from}\" can't pass a book to itself" }
      }

      @report.add_pass(from, to, title, @network.pass_copy(from, to, Title(title)))
    }
    :offline(name) => @network.take_offline(name)
    :online(name) => @network.bring_online(name)
    :budget(visits) => @budget = visits
    :pause_hints => @network.pause_hints()
    :resume_hints => @network.resume_hints()
  }
}

fn Session.request(edit self, purpose: Purpose, home: Name, title: Str) {
  if not @network.is_online(home) {
    @report.add_offline_request(purpose, home, title)
    return
  }

  match purpose {
    :find => {
      search = @network.search(home, Title(title), @budget)
      @report.add_search(purpose, title, search)
    }
    :borrow => {
      (search, booking) = @network.borrow(home, Title(title), @budget)
      @report.add_search(purpose, title, search)
      @report.add_booking(booking)
    }
  }
}

fn Session.declared_name(self, typed: Str) -> Name {
  @names.look_up(typed)
    else fail Mistake { message: "there's no library called \"{typed}\" above this line" }
}

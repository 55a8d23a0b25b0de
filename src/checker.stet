// Checks a certificate against a problem, a line at a time. It trusts nothing that the certificate
// says, and uses none of the code that searches for one.
import ./certificate { Format, Header, Piece }
import ./ledger { Ledger }
import ./problem { Problem }
import ./region { Region }
import ./tube { Tube }

pub data Rejection { line: Int, message: Text }

// What a tube is meant to show.
type Purpose = piece | counterexample | breach

// A piece whose steps are still being read, and the line that it began on.
type OpenPiece { line: Int, box: Region, tube: Tube, purpose: Purpose }

fn OpenPiece.new(line: Int, piece: Piece, purpose: Purpose) -> OpenPiece {
  tube = Tube { center: piece.center, radius: piece.radius, steps: [] }
  OpenPiece { line, box: piece.box, tube, purpose }
}

pub type Checker {
  pub readonly problem: Problem,
  line: Int = 0,
  ledger: Ledger? = none,  // The header makes it.
  format: Format? = none,
  open_piece: OpenPiece? = none,
  pub readonly has_verdict: Bool = false,
}
  // No line of a certificate can change what's claimed.
  claim if @ledger is some(ledger) { identical(ledger.problem, @problem) }
  claim every method { identical(@problem, old @problem) }

pub fn Checker.new(problem: Problem) -> Checker { Checker { problem } }

pub fn Checker.read_line(edit self, text: [u8]) {
  @line += 1
  line = @line
  if @has_verdict {
    fail Rejection { line, message: "nothing may follow the verdict" }
  }

  record = certificate.read_record(text) catch error { fail Rejection { line, message: "{error}" } }

  edit ledger = @ledger else {
    :header(header) = record else fail Rejection { line, message: "expected the header" }
    @format = Format.of(header.format)
      else fail Rejection { line, message: "format {header.format} isn't known" }
    @ledger = open_ledger(@problem, header)
    return
  }

  if record is not :step(_) and @open_piece.take() is some(piece) {
    close_piece(edit ledger, piece)
  }

  match take record {
    :header(_) => fail Rejection { line, message: "there's a second header" }
    :split(split) => ledger.split(split.axis, split.at) catch flaw { fail rejection(line, flaw) }
    :piece(piece) => @open_piece = OpenPiece.new(line, piece, :piece)
    :counterexample(piece) => @open_piece = OpenPiece.new(line, piece, :counterexample)
    :breach(piece) => {
      if @format != 3 {
        fail Rejection { line, message: "only format 3 has a breach" }
      }

      @open_piece = OpenPiece.new(line, piece, :breach)
    }
    :step(step) => {
      edit piece = @open_piece else fail Rejection { line, message: "the step belongs to no piece" }
      if (step.weights is none) != (@format == 1) {
        fail Rejection {
          line,
          message: "a step has weights in formats 2 and 3, and none in format 1",
        }
      }

      piece.tube.steps.push(step)
    }
    :verdict(stated) => {
      if stated.verdict != ledger.verdict() {
        message = "the verdict is {stated.verdict.name}, but the lines above it show {ledger.verdict().name}"
        fail Rejection { line, message }
      }

      @has_verdict = true
    }
  }
}

// Returns the account of a certificate that has been read to its end.
pub fn Checker.finish(self) -> Ledger {
  claim if succeeds { identical(result.problem, @problem) }

  if @has_verdict and @ledger is some(ledger) { return ledger }
  fail Rejection { line: @line + 1, message: "the certificate ends without a verdict" }
}

fn open_ledger(problem: Problem, header: Header) -> Ledger {
  if header.variables != problem.variables {
    fail Rejection { line: 1, message: "the variables aren't the problem's, in the same order" }
  }

  Ledger.new(problem, header.order)
}

fn close_piece(edit ledger: Ledger, piece: OpenPiece) {
  {
    match piece.purpose {
      :piece => ledger.settle(piece.box, piece.tube)
      :counterexample => ledger.refute(piece.box, piece.tube)
      :breach => ledger.refute_by_breach(piece.box, piece.tube)
    }
  } catch flaw {
    fail rejection(piece.line, flaw)
  }
}

// `line` is that of the split or the piece. A step's flaw is reported on the step's own line.
fn rejection(line: Int, flaw: ledger.Flaw) -> Rejection {
  (lines_below, message): (Int, Text) = match flaw {
    :no_piece_waits => (0, "the starting box is already covered")
    :bad_cut => (0, "the split isn't strictly inside the piece that's next")
    :wrong_piece => (0, "this isn't the piece that's next")
    :may_break_condition(lapse) =>
      (lapse.at + 1, "the step may break the condition on line {lapse.line} of the problem")
    :misses_target => (0, "the piece doesn't end inside the target")
    :starts_elsewhere => (0, "the counterexample isn't inside the starting box")
    :may_reach_target => (0, "the counterexample doesn't end outside the target")
    :ends_too_late => (0, "the breach's steps go past the problem's time")
    :may_keep_conditions => (0, "the breach doesn't end in a box that wholly breaks a condition")
    :bad_tube(:misses_piece) => (0, "the center and the radius don't cover the piece")
    :bad_tube(:wrong_end_time) => (0, "the piece's steps don't end at the problem's time")
    :bad_tube(:gap(at)) => (at + 1, "the step doesn't start at the time that has been reached")
    :bad_tube(:bad_step(at, reason)) => (at + 1, reason.message)
  }

  Rejection { line: line + lines_below, message }
}

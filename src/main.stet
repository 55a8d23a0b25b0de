// reach prove PROBLEM --out CERTIFICATE
// reach check PROBLEM CERTIFICATE
import cli
import io
import system
import ./checker { Checker, Rejection }
import ./ledger { Ledger }
import ./numeral { Digits, all_digits }
import ./obstacle { Obstacle }
import ./problem { Problem, ProblemError }
import ./report
import ./search
import ./step { Order }

// Proves that every trajectory from a starting box keeps some conditions, or ends in a target.
data Options { command: Command }

type Command =
  | prove(problem: cli.File, Prove)  // decide a problem, and write a certificate
  | check(problem: cli.File, certificate: cli.File, Check)  // verify a certificate, step by step

data Prove {
  out: cli.File,                // where to write the certificate
  budget: Size = 200_000,       // the most steps to try, over all the pieces
  order: Order = 16,            // the degree of the Taylor polynomials
  digits: Digits = all_digits,  // round the last box outward to N significant digits
}

data Check {
  digits: Digits = all_digits,  // round the last box outward to N significant digits
}

Options is cli.Cli { command as "COMMAND" }
Prove is cli.Cli { out as "-o --out CERTIFICATE", budget as "--budget STEPS" }
Check is cli.Cli

data WouldOverwriteProblem {}

const unusable_code: u8 = 2
const rejected_code: u8 = 4

fn Command.digits(self) -> Digits {
  match self {
    :prove(_, options) => options.digits
    :check(_, _, options) => options.digits
  }
}

fn read_problem(path: Path) -> Problem { problem.parse(io.read_text(path)) }

// The verdict is the checker's, on the very lines that are saved.
fn prove_problem(problem_path: Path, options: Prove) -> (Ledger, Obstacle?) {
  problem = read_problem(problem_path)
  if io.is_same_file(problem_path, options.out.path()) { fail WouldOverwriteProblem {} }

  var checker = Checker.new(problem), obstacle: Obstacle? = none
  io.save_with(options.out.path(), add => {
    obstacle = search.search(problem, options.order, options.budget, record => {
      line = record.line()
      checker.read_line(line) catch rejection {
        panic("the search wrote a bad line: {rejection.message}")
      }

      add("{line}\n")
    })

    // After this, the old certificate is replaced.
    if not checker.has_verdict { panic("the search wrote no verdict") }
  })

  (checker.finish() catch _ { panic("it has read the verdict") }, obstacle)
}

fn check_certificate(problem_path: Path, certificate_path: Path) -> Ledger {
  var checker = Checker.new(read_problem(problem_path))
  io.reader(certificate_path).each_line(line => checker.read_line(line))
  checker.finish()
}

fn run(command: Command) -> u8 {
  // Neither mode reports success unless the checker has read a whole proof.
  claim if succeeds and result == 0 {
    any Checker.finish(_) returned ledger { ledger.verdict() == :proved }
  }

  // Each verdict has its own exit code, and is about the problem that was read.
  claim if succeeds {
    any Checker.finish(_) returned ledger {
      result == match ledger.verdict() {
        :proved => 0
        :undecided => 1
        :disproved => 3
      } and any read_problem(_) returned problem { identical(ledger.problem, problem) }
    }
  }

  // What's printed is that ledger's summary.
  claim before io.write_stdout(printed) {
    any Checker.finish(_) returned ledger {
      printed.starts_with(report.summary(ledger, command.digits()))
    }
  }

  (ledger, obstacle) = match command {
    :prove(problem, options) => prove_problem(problem.path(), options)
    :check(problem, certificate, _) => (check_certificate(problem.path(), certificate.path()), none)
  }

  var output = report.summary(ledger, command.digits())
  if obstacle is some(reason) { output.add(report.explanation(reason)) }
  io.write_stdout(output)
  report.exit_code(ledger.verdict())
}

fn complain(exit_code: u8, message: Str) -> u8 {
  io.report(exit_code, "reach: {system.unquoted_line(message)}")
}

fn main() -> u8 {
  options = cli.read<Options>("reach") catch error { return cli.report(error) }
  run(options.command) catch failure {
    match failure {
      Rejection(rejection) =>
        complain(rejected_code, "certificate rejected: line {rejection.line}: {rejection.message}")
      ProblemError(error) => complain(unusable_code, "bad problem: {error.message}")
      WouldOverwriteProblem(_) => complain(unusable_code, "--out names the problem file")
      io.Error(error) => complain(unusable_code, "{error}")
    }
  }
}

// The certificate's format, which has one JSON object on each line. CERTIFICATE.md describes it.
import json { Json }
import ./ledger { Verdict }
import ./rational { Rational }
import ./region { Region }
import ./step { Order, Step }
import ./tube { Tube }

// Format 2 gives each step weights, and is otherwise the same as format 1. Format 3 adds the
// breach.
pub type Format = Int where 1 <= it <= 3

pub type Record =
  | header(Header)
  | split(Split)
  | piece(Piece)
  | counterexample(Piece)
  | step(Step)
  | verdict(Conclusion)
  | breach(Piece)

pub data Header { format: Int, variables: List<Text>, order: Order }
pub data Split { axis: Size, at: Rational }

// The start of a tube, whose steps are on the lines that follow.
pub data Piece { box: Region, center: List<F64>, radius: List<F64> }

pub data Conclusion { verdict: Verdict }

pub Record is Json {
  tag = :member("type")
  is_saved = true
}

pub fn Piece.of(box: Region, tube: Tube) -> Piece {
  Piece { box, center: tube.center, radius: tube.radius }
}

pub fn Record.line(self) -> Text { json.encode(self) }

pub fn read_record(line: [u8]) -> Record {
  json.decode_strict<Record>(line, accepts_non_finite: false)
}

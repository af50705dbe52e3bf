// The reasons why a goal may be left open. notes.stet puts them into words.
import ./catalog { Count, PaperId, ProcedureId }
import ./paperwork { DocumentId }

pub data Choice { paper: PaperId, count: Count }

// `paper` comes from `procedure`, which needs one of `accepted`. None of those can be had.
pub data Link { paper: PaperId, procedure: ProcedureId, accepted: List<Choice> }

// How many copies of a paper a procedure asks for.
pub data Demand { procedure: ProcedureId, count: Count }

// A paper that offices keep more copies of than can be spared.
pub data Shortage {
  paper: PaperId,
  kept_by: Set<ProcedureId>,
  shown_to: Set<ProcedureId>,
  is_goal: Bool,
}

pub type Cause =
  // Each link's paper is needed by an earlier one, and the first's by a later one.
  | circle(links: Set<Link>)
  | not_issued(paper: PaperId)
  | issued_already(paper: PaperId, sources: List<ProcedureId>)  // Those procedures are done.
  | too_few(paper: PaperId, demands: Set<Demand>, available: Size)
  | surrendered(Shortage)
  | undecided  // The search for a route gave up.
  | unsure     // The search for the reasons behind a shortage gave up.

// A cause, and the documents that it's about.
pub data Finding { cause: Cause, documents: List<DocumentId> }

// Says where one section stands, and ranks the sections.
import ./catalog { Source }
import ./changes { Explanation }
import ./clues { Clues, has_unread_row }
import ./figures { Row, Section, is_by_id }
import ./readings { Unread }
import ./review { Facts, State, Threshold }

// Who signed a section, and on what terms. Sign-offs are numbered from 1, across the whole audit.
pub data Signature { number: Int, by: Text, at: Moment, threshold: Threshold }

pub data Reopening { at: Moment, reasons: List<Text> }

// A signed section, with the rows that were reviewed.
pub type Signed {
  pub readonly signature: Signature,
  pub readonly rows: List<Row>,
  pub reopening: Reopening?,
}
  claim is_by_id(@rows)

pub fn Signed.new(
  take signature: Signature,
  take rows: List<Row>,
  take reopening: Reopening? = none,
) -> Signed {
  proved require is_by_id(rows)

  Signed { signature, rows, reopening }
}

pub Signed is Equal

pub data Comparison { signature: Signature, limit: i128, explanation: Explanation }

pub data Finding {
  section: Text,
  state: State,
  rows: List<Row>,
  comparison: Comparison? = none,  // An unsigned section has none.
  reasons: List<Text> = [],        // why it's reopened, starting with the first cause
  doubts: List<Text>,              // why its figures are incomplete
}

// A percentage is of the reviewed rows' sizes, so neither a credit nor a later edit alters it.
pub spec fn Signed.is_too_far(self, movement: Int) -> Bool {
  @signature.threshold.is_reached(movement, @rows.sum(row => max(row.grams(), -row.grams())))
}

pub spec fn Finding.is_unsigned(self, section: Section, unread: [Unread]) -> Bool {
  @state == :unsigned
    and @rows == section.rows
    and @comparison is none
    and @reasons.is_empty()
    and section.doubts.is_prefix_of(@doubts)
    and @doubts.is_empty()
      == (section.doubts.is_empty() and not has_unread_row(@section, section.rows, unread))
}

pub fn unsigned(name: Str, section: Section, unread: [Unread], shown: Clues) -> Finding {
  proved require shown.are_from(unread)
  claim result.section == name and result.is_unsigned(section, unread)

  var doubts = copy section.doubts
  if shown.file_for(name, section.rows, unread) is some(file) { doubts.push("{file}") }
  Finding { section: name, state: :unsigned, rows: section.rows, doubts }
}

pub spec fn misses_a_file(name: Str, sources: [Source]) -> Bool {
  any source in sources { source.is_missing and source.sections.has(name) }
}

pub spec fn has_unread_file(name: Str, sources: [Source], unread: [Unread]) -> Bool {
  any source in sources { source.is_unread(unread) and source.sections.has(name) }
}

// The whole rule for a signed section. It leaves open only whether a missing file is lost or not
// yet read, and the section is on the list either way.
pub spec fn Finding.is_verdict_on(
  self,
  signed: Signed,
  section: Section,
  sources: [Source],
  unread: [Unread],
) -> Bool {
  movement = changes.movement_between(signed.rows, section.rows)
  misses_file = misses_a_file(@section, sources)
  is_incomplete = not section.doubts.is_empty()
    or has_unread_file(@section, sources, unread)
    or has_unread_row(@section, section.rows, unread)
  has_doubts = not @doubts.is_empty()

  @rows == section.rows
    and @movement() == movement
    and (has_doubts == is_incomplete or (has_doubts and misses_file and not unread.is_empty()))
    and if signed.reopening is not none or (misses_file and (unread.is_empty() or not has_doubts)) {
      @state == :reopened
    } else if misses_file {
      @state == :reopened or @state == :unclear
    } else {
      @state
        == if has_doubts {
          :unclear
        } else if signed.is_too_far(movement) {
          :reopened
        } else {
          :reviewed
        }
    }
}

pub fn assess(
  name: Str,
  signed: Signed,
  section: Section,
  sources: [Source],
  unread: [Unread],
  shown: Clues,
) -> Finding {
  proved require shown.are_from(unread)
  claim result.section == name and result.rows == section.rows
  claim if is_by_id(section.rows) { result.is_verdict_on(signed, section, sources, unread) }

  // A missing file always puts its sections on the list. It reopens them unless it may be among the
  // files that couldn't be read.
  claim if misses_a_file(name, sources) {
    result.state.needs_look and (result.state == :reopened or not unread.is_empty())
  }

  claim if signed.reopening is not none { result.state == :reopened }
  claim if not section.doubts.is_empty() or has_unread_file(name, sources, unread) {
    result.state.needs_look and not result.doubts.is_empty()
  }

  claim result.comparison is some(compared)
    and (compared.explanation.movement < compared.limit or result.state.needs_look)

  // The limit that's shown is the signed threshold.
  claim result.comparison is some(compared)
    and every movement: i128 { (movement >= compared.limit) == signed.is_too_far(movement) }

  // The same rows stay reviewed, whichever files and lines they're on.
  claim if changes.same_evidence(signed.rows, section.rows)
      and signed.reopening is none
      and section.doubts.is_empty()
      and not misses_a_file(name, sources)
      and not has_unread_file(name, sources, unread)
      and not has_unread_row(name, section.rows, unread) {
    result.state == :reviewed
  }

  var losses = List<Text>(), doubts = List<Text>()
  for at, source in sources {
    invariant (misses_a_file(name, sources[..at]) or has_unread_file(name, sources[..at], unread))
      == (losses.size + doubts.size > 0)
    invariant if losses.size > 0 { misses_a_file(name, sources[..at]) }
    invariant if doubts.size > 0 { unread.size > 0 }
    invariant if has_unread_file(name, sources[..at], unread) { doubts.size > 0 }

    if not source.sections.has(name) { continue }
    if unread.first_where(file => file.covers(source.path)) is some(file) {
      doubts.push("{file}")
    } else if source.is_missing {
      if shown.hiding_places.get(at) is some(place) {
        doubts.push("{source.path} is missing, and {unread[place]}")
      } else {
        losses.push("{source.path} was lost")
      }
    }
  }

  // A file that it doesn't rely on may have new rows for it, or ones that have been moved there.
  if doubts.is_empty() and shown.file_for(name, section.rows, unread) is some(file) {
    doubts.push("{file}")
  }

  doubts.extend(section.doubts)
  explanation = changes.explain(signed.rows, section.rows)
  limit = signed.signature.threshold.limit(review.gross(signed.rows))
  state = review.judge(Facts {
    was_reopened: signed.reopening is not none,
    has_lost_file: not losses.is_empty(),
    has_doubts: not doubts.is_empty(),
    movement: explanation.movement,
    limit,
  })

  Finding {
    section: name,
    state,
    rows: section.rows,
    comparison: Comparison { signature: signed.signature, limit, explanation },
    reasons: if state is :reopened { reasons(signed, losses) } else { [] },
    doubts,
  }
}

fn reasons(signed: Signed, losses: [Text]) -> List<Text> {
  var found = copy (signed.reopening?.reasons else [])
  for loss in losses { found.push_unique(loss) }
  if found.is_empty() {
    found.push("the changes reached {signed.signature.threshold}")
  }

  found
}

pub fn Finding.movement(self) -> i128 { @comparison?.explanation.movement else 0 }

table group(state: State) -> Int {
  :reopened or :unclear => 0
  :unsigned             => 1
  :reviewed             => 2
}

// The sections that need another look are first, starting with the one that has moved furthest.
pub spec fn is_ranked(findings: [Finding]) -> Bool {
  every later in 0..findings.size {
    every earlier in 0..later {
      if findings[later].state is :reopened | :unclear {
        findings[earlier].state is :reopened | :unclear
          and findings[earlier].movement() >= findings[later].movement()
      }
    }
  }
}

pub fn rank(edit findings: List<Finding>) {
  claim is_permutation(findings, old findings) and is_ranked(findings)

  findings.sort_by(finding => finding.section[..])
  findings.sort_with((a, b) => {
    group(a.state) < group(b.state)
      or (group(a.state) == group(b.state) and a.movement() > b.movement())
  })
}

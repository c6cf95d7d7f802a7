// An audit's state, and the two things that change it: a check and a sign-off.
import error
import ./catalog { Catalog }
import ./figures { Section }
import ./findings { Finding, Reopening, Signature, Signed }
import ./folder { Reading, Unread }
import ./review { Threshold }

pub type Outcome =
  | signed(signature: Signature, grams: i128)
  | reopened(reasons: List<Text>, movement: i128)

pub data Event { at: Moment, section: Text, outcome: Outcome }

pub data Audit {
  signed: Map<Text, Signed> = Map(),
  catalog: Catalog = Catalog {},
  history: List<Event> = [],
}

// `findings` is ranked.
pub data Report { findings: List<Finding>, unread: List<Unread>, warnings: List<Text> }

pub fn Report.is_clear(self) -> Bool {
  claim result == (@unread.size == 0 and every finding in @findings { finding.state == :reviewed })

  @unread.is_empty() and not @findings.any(finding => finding.state.needs_look)
}

pub fn Report.finding(self, section: Str) -> read Finding {
  @findings.first_where(finding => finding.section == section)
    else fail error.other("there's no section named {section}")
}

// Compares the files with the sign-offs, and records each section that has to be reopened.
pub fn Audit.check(edit self, reading: Reading, now: Moment) -> Report {
  // A check never changes what was signed, and never closes a reopened section.
  claim every name, was in old @signed { @signed.get(name) is some(kept) and keeps(was, kept) }
  claim every finding in result.findings { figures.is_by_id(finding.rows) }

  current = figures.work_out(reading.tables)
  var files = reading.tables.map(catalog.present)
  @catalog.follow(files, reading.unread)
  @catalog.drop_drafts(edit files)

  var found = List<Finding>()
  no_rows = Section {}
  for name, edit signed in @signed {
    invariant every finding in found { figures.is_by_id(finding.rows) }

    section = current.sections.get(name) else no_rows
    finding = findings.assess(name, signed, section, @catalog.sources, reading.unread)
    if finding.state is :reopened and signed.reopening is none {
      signed.reopening = Reopening { at: now, reasons: finding.reasons }
      @history.push(Event {
        at: now,
        section: name,
        outcome: :reopened(finding.reasons, finding.movement()),
      })
    }

    // A file that arrives after the sign-off is a source too.
    @catalog.rely(name, section.rows, files)
    found.push(finding)
  }

  for name, section in current.sections {
    invariant every finding in found { figures.is_by_id(finding.rows) }

    if not @signed.has(name) { found.push(findings.unsigned(name, section)) }
  }

  findings.rank(edit found)
  Report { findings: found, unread: reading.unread, warnings: reading.warnings + current.warnings }
}

spec fn keeps(was: Signed, now: Signed) -> Bool {
  now.signature == was.signature
    and now.rows == was.rows
    and (was.reopening is none or now.reopening == was.reopening)
}

// Makes a finding's rows the reviewed ones. It has to come from a check of the same reading.
// Without a threshold, the section keeps the one that it had.
pub fn Audit.sign(
  edit self,
  finding: Finding,
  reading: Reading,
  by: Str,
  threshold: Threshold?,
  now: Moment,
) {
  proved require finding.doubts.is_empty() and figures.is_by_id(finding.rows)
  claim @signed.get(finding.section) is some(signed)
    and signed.rows == finding.rows
    and signed.reopening is none
  claim every other: Text {
    other == finding.section or @signed.get(other) == (old @signed).get(other)
  }

  name = finding.section
  signature = Signature {
    number: @history.count(event => event.outcome is :signed(_, _)) + 1,
    by,
    at: now,
    threshold: threshold else @signed.get(name)?.signature.threshold else review.default_threshold,
  }

  @signed[name] = Signed(signature, finding.rows)
  @catalog.release(name)
  @catalog.rely(name, finding.rows, reading.tables.map(catalog.present))
  @history.push(Event {
    at: now,
    section: name,
    outcome: :signed(signature, figures.total(finding.rows)),
  })
}

// An audit's state, and the three things that change it: a check, a sign-off and a change of
// layout.
part trial

import error
import json { Json }
import ./catalog { Catalog, Present, Source, has_every_file, has_lost_file, is_behind }
import ./changes
import ./clues { Clues }
import ./figures { Figures, Section }
import ./findings { Finding, Reopening, Signature, Signed }
import ./layouts { Layout, Layouts }
import ./losses
import ./readings { Reading, Unread }
import ./renames
import ./review { Threshold }
import ./tables { Key }
import ./tracking
import ./warnings { Warning }

pub type Outcome =
  | signed(signature: Signature, grams: i128)
  | reopened(reasons: List<Text>, movement: i128)
  | layout_changed(by: Text, layout: Layout?)  // With none, it was removed.

// The subject is a section's name, or a layout's.
pub data Event { at: Moment, subject: Text, outcome: Outcome }

pub Event is Json { subject as "section" }

pub data Audit {
  signed: Map<Text, Signed> = Map(),
  catalog: Catalog = Catalog {},
  history: List<Event> = [],
}

// `findings` is ranked.
pub data Report { findings: List<Finding>, unread: List<Unread>, warnings: List<Warning> }

pub fn Report.is_clear(self) -> Bool {
  claim result
    == (@unread.size == 0
      and (every warning in @warnings { not warning.is_left_out() })
      and every finding in @findings { finding.state == :reviewed })

  // No link, file or row that may be evidence is passed over.
  claim if result {
    every warning in @warnings { warning is :not_a_table(_, true) | :no_section(_, _, false) }
  }

  @unread.is_empty()
    and not @warnings.any(warning => warning.is_left_out())
    and not @findings.any(finding => finding.state.needs_look)
}

pub fn Report.finding(self, section: Str) -> read Finding {
  @findings.first_where(finding => finding.section == section)
    else fail error.other("there's no section named {section}")
}

// Compares the files with the sign-offs, and records each section that has to be reopened.
pub fn Audit.check(edit self, reading: Reading, now: Moment) -> Report {
  spec current = figures.work_out(reading.tables)
  spec present = reading.files()

  // A check never changes what was signed, and never closes a reopened section.
  claim every name, was in old @signed { @signed.get(name) is some(kept) and keeps(was, kept) }

  // The report has every section and every unread file.
  claim lists_all(result.findings, old @signed, current)
  claim identical(result.unread, reading.unread) and findings.is_ranked(result.findings)
  claim every finding in result.findings { figures.is_by_id(finding.rows) }

  // It has every warning, and isn't clear while a row has a factor and no section, or is above the
  // headings.
  claim reading.warnings.is_prefix_of(result.warnings)
  claim every table in reading.tables {
    figures.are_flagged(table.path, table.activities, result.warnings)
      and figures.are_strays_flagged(table.path, table.stray_lines, result.warnings)
  }

  // A section is reopened by a loss or by its movement.
  claim every finding in result.findings {
    section = current.section(finding.section)
    if (old @signed).get(finding.section) is some(was) {
      is_fair(finding, was, section, old @catalog.sources, present, reading.unread)
    } else {
      finding.is_unsigned(section, reading.unread)
    }
  }

  // No file stands in for a source unless it has something that the source gave the section.
  claim every finding in result.findings {
    if losses.any_left_with_share(finding.section, old @catalog.sources, old @signed, present) {
      finding.state == :reopened or (finding.state == :unclear and not reading.unread.is_empty())
    }
  }

  // A section is in doubt while any unread file shows a row or a factor of its own.
  claim every finding in result.findings {
    if clues.has_unread_row(finding.section, finding.rows, reading.unread) {
      finding.state != :reviewed and not finding.doubts.is_empty()
    }
  }

  // Nothing else costs the auditor a sign-off.
  claim every finding in result.findings {
    if finding.state == :reopened {
      (old @signed).get(finding.section) is some(was)
        and (was.reopening is not none
          or findings.misses_a_file(finding.section, @catalog.sources)
          or (was.is_too_far(finding.movement()) and finding.doubts.is_empty()))
    }
  }

  // Just the sections that the report shows as reopened are recorded as such.
  claim every finding in result.findings { @has_recorded(finding, old self, now) }
  claim (old @history).is_prefix_of(@history)

  // A signed section goes on relying on its sources, and on each new file that isn't a draft.
  claim every was in old @catalog.sources {
    renames.is_remembered(was, @catalog.sources, old @signed, present)
  }

  claim every finding in result.findings {
    if finding.state != :unsigned { @catalog.covers(finding.section, finding.rows, present) }
  }

  // A source is recorded as its file is now. If it has no file, its sections are reopened.
  claim if reading.unread.is_empty() {
    @catalog.is_up_to_date(present) and every finding in result.findings {
      if findings.misses_a_file(finding.section, @catalog.sources) {
        finding.state is :reopened | :unsigned
      }
    }
  }

  worked_out = figures.work_out(reading.tables)
  var files = reading.files()
  tracking.track(edit @catalog, @signed, files, reading.unread)
  @catalog.drop_drafts(edit files)
  spec followed = @catalog.sources
  var found = assess_all(@signed, worked_out, @catalog.sources, reading.unread)
  @record(found, now)
  note_sources(edit @catalog, found, files)

  // Noting new sources leaves the missing ones missing. This step keeps the search short.
  prove every finding in found {
    if findings.misses_a_file(finding.section, followed) {
      findings.misses_a_file(finding.section, @catalog.sources)
    }
  }

  findings.rank(edit found)
  Report {
    findings: found,
    unread: reading.unread,
    warnings: reading.warnings + worked_out.warnings,
  }
}

// What an auditor can count on, given the sources that were known before the check.
spec fn is_fair(
  finding: Finding,
  was: Signed,
  section: Section,
  sources: [Source],
  files: [Present],
  unread: [Unread],
) -> Bool {
  name = finding.section
  movement = changes.movement_between(was.rows, section.rows)
  is_too_far = was.is_too_far(movement)
  has_loss = has_lost_file(name, sources, files)
  has_doubts = not finding.doubts.is_empty()

  finding.rows == section.rows
    and finding.movement() == movement
    and finding.state != :unsigned
    and (if not section.doubts.is_empty() or findings.has_unread_file(name, sources, unread) {
      has_doubts
    })
    and (if section.doubts.is_empty() and unread.is_empty() { not has_doubts })
    and (if is_too_far or has_loss or has_doubts { finding.state != :reviewed })
    and (if (is_too_far or has_loss) and not has_doubts { finding.state == :reopened })
    and (if has_loss and unread.is_empty() { finding.state == :reopened })
    and (if was.reopening is not none { finding.state == :reopened })
    and (if was.reopening is none and has_every_file(name, sources, files) {
      finding.state
        == if has_doubts { :unclear } else if is_too_far { :reopened } else { :reviewed }
    })
}

spec fn lists_all(found: [Finding], signed: Map<Text, Signed>, current: Figures) -> Bool {
  (every name, _ in signed {
    any finding in found { finding.section == name }
  })
    and every name, _ in current.sections {
      any finding in found { finding.section == name }
    }
}

spec fn is_assessed(
  finding: Finding,
  signed: Map<Text, Signed>,
  current: Figures,
  sources: [Source],
  unread: [Unread],
) -> Bool {
  section = current.section(finding.section)
  if signed.get(finding.section) is some(was) {
    finding.is_verdict_on(was, section, sources, unread)
  } else {
    finding.is_unsigned(section, unread)
  }
}

fn assess_all(
  signed: Map<Text, Signed>,
  current: Figures,
  sources: [Source],
  unread: [Unread],
) -> List<Finding> {
  proved require every _, section in current.sections { figures.is_by_id(section.rows) }
  claim lists_all(result, signed, current) and result.all_distinct(finding => finding.section)
  claim every finding in result { is_assessed(finding, signed, current, sources, unread) }

  shown = Clues(sources, unread)
  var found = List<Finding>()
  for name, was in signed {
    invariant every finding in found { is_assessed(finding, signed, current, sources, unread) }
    invariant every finding in found {
      signed.has(finding.section) and not _rest.has(finding.section)
    }

    invariant found.all_distinct(finding => finding.section)
    invariant every each, _ in signed {
      _rest.has(each) or any finding in found { finding.section == each }
    }

    found.push(findings.assess(name, was, current.section(name), sources, unread, shown))
  }

  for name, section in current.sections {
    invariant every finding in found { is_assessed(finding, signed, current, sources, unread) }
    invariant every finding in found {
      signed.has(finding.section) or not _rest.has(finding.section)
    }

    invariant found.all_distinct(finding => finding.section)
    invariant every each, _ in signed {
      any finding in found { finding.section == each }
    }

    invariant every each, _ in current.sections {
      _rest.has(each) or any finding in found { finding.section == each }
    }

    if not signed.has(name) { found.push(findings.unsigned(name, section, unread, shown)) }
  }

  found
}

// The section is marked as reopened if the finding says so, with an event if that's new. Otherwise
// it's as it was.
spec fn Audit.has_recorded(self, finding: Finding, before: Audit, now: Moment) -> Bool {
  was = before.signed.get(finding.section) else return not @signed.has(finding.section)
  kept = @signed.get(finding.section) else return false
  if finding.state != :reopened or was.reopening is not none {
    return kept.reopening == was.reopening
  }

  kept.reopening is not none and any at in before.history.size..@history.size {
    @history[at].subject == finding.section
      and @history[at].at == now
      and @history[at].outcome is :reopened(_, moved)
      and moved == finding.movement()
  }
}

fn Audit.record(edit self, found: [Finding], now: Moment) {
  proved require found.all_distinct(finding => finding.section)
  claim every name, was in old @signed { @signed.get(name) is some(kept) and keeps(was, kept) }
  claim every finding in found { @has_recorded(finding, old self, now) }
  claim (old @history).is_prefix_of(@history) and identical(@catalog, old @catalog)

  for done, finding in found {
    invariant every name, was in old @signed {
      @signed.get(name) is some(kept) and keeps(was, kept)
    }

    invariant every each in found[..done] { @has_recorded(each, old self, now) }
    invariant every each in found[done..] {
      @signed.get(each.section) == (old @signed).get(each.section)
    }

    invariant (old @history).is_prefix_of(@history)

    edit signed = @signed.get(finding.section) else continue
    if finding.state is not :reopened or signed.reopening is not none { continue }
    signed.reopening = Reopening { at: now, reasons: finding.reasons }
    @history.push(Event {
      at: now,
      subject: finding.section,
      outcome: :reopened(finding.reasons, finding.movement()),
    })
  }
}

spec fn keeps(was: Signed, now: Signed) -> Bool {
  now.signature == was.signature
    and now.rows == was.rows
    and (was.reopening is none or now.reopening == was.reopening)
}

spec fn has_noted(catalog: Catalog, found: [Finding], files: [Present]) -> Bool {
  every finding in found {
    every file in files {
      if finding.state != :unsigned and is_behind(file.path, finding.rows) {
        catalog.relies_on(finding.section, file.path)
      }
    }
  }
}

// A file that arrives after the sign-off is a source too.
fn note_sources(edit catalog: Catalog, found: [Finding], files: [Present]) {
  claim catalog.only_adds_to(old catalog, files) and has_noted(catalog, found, files)

  for finding in found {
    if finding.state is not :unsigned { catalog.rely(finding.section, finding.rows, files) }
  }
}

// Makes a finding's rows the reviewed ones. It has to come from a check of the same reading.
// Without a threshold, the section keeps the one that it had.
pub fn Audit.sign(
  edit self,
  finding: Finding,
  reading: Reading,
  by: Str,
  threshold: Threshold?,
  now: Moment,
  number: Int,
) {
  proved require finding.doubts.is_empty() and figures.is_by_id(finding.rows)
  claim @signed.get(finding.section) is some(signed)
    and signed.rows == finding.rows
    and signed.reopening is none
  claim every other: Text {
    other == finding.section or @signed.get(other) == (old @signed).get(other)
  }

  claim (old @history).is_prefix_of(@history)
  claim if threshold is some(given) { @signed.get(finding.section)?.signature.threshold == given }

  // The section relies on every file behind its rows, and the others keep their sources.
  claim every table in reading.tables {
    if is_behind(table.path, finding.rows) { @catalog.relies_on(finding.section, table.path) }
  }

  claim every was in old @catalog.sources {
    every other in was.sections {
      other == finding.section or any source in @catalog.sources {
        source.is_same_file(was) and source.sections.has(other)
      }
    }
  }

  name = finding.section
  signature = Signature {
    number,
    by,
    at: now,
    threshold: threshold else @signed.get(name)?.signature.threshold else review.default_threshold,
  }

  @signed[name] = Signed(signature, finding.rows)
  @catalog.release(name)
  @catalog.rely(name, finding.rows, reading.files())
  @history.push(Event {
    at: now,
    subject: name,
    outcome: :signed(signature, figures.total(finding.rows)),
  })
}

// The history is the only record of the layouts, so no change to them can be missing from it.
pub fn Audit.layouts(self) -> Layouts {
  var layouts = Layouts {}
  for event in @history {
    if event.outcome is :layout_changed(_, layout) { layouts.change(event.subject, layout) }
  }

  layouts
}

// Records a layout in place of any of that name, or with none, removes it.
pub fn Audit.change_layout(edit self, name: Str, layout: Layout?, by: Str, now: Moment) {
  // It touches no sign-off, reopening or source, and only adds itself to the history.
  claim identical(@signed, old @signed) and identical(@catalog, old @catalog)
  claim if fails {
    layout is none and @history == old @history
  } else {
    @history
      == old @history + [Event { at: now, subject: name, outcome: :layout_changed(by, layout) }]
  }

  if layout is none and not @layouts().by_name.has(name) {
    fail error.other("there's no layout named {name}")
  }

  @history.push(Event { at: now, subject: name, outcome: :layout_changed(by, layout) })
}

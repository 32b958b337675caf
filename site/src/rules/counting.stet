// What each panel adds to each figure in the summary and the report. The claims go by the gauges
// and by what the operator said, so they cover the marking as well as the counting.
part of logbook

// Some entries, the last of which is for this panel as it was answered with this report.
pub type Played { entries: List<Entry>, panel: Panel, report: Report }
  claim @entries.last() is some(last) and last.marks == mark(@panel, @report)

spec fn Played.earlier(self) -> [Entry] { @entries[..@entries.size - 1] }

spec fn Played.dial_at(self, place: Place) -> DialId { @panel.at(place).instrument.id }

spec fn Played.at(self, place: Place) -> Outcome {
  if @panel.at(place).is_out() {
    if @report.flags.has(place) { :caught } else { :missed }
  } else {
    if @report.flags.has(place) { :false_alarm } else { :quiet }
  }
}

// A catch on a panel with three or more false alarms is only a guess.
spec fn Played.is_noticed_at(self, place: Place) -> Bool {
  @at(place) == :caught and Place.all.count(it => @at(it) == :false_alarm) < 3
}

spec fn grew_by(was: Tally, now: Tally, lapses: Int, successes: Int) -> Bool {
  now.lapses == was.lapses + lapses and now.successes == was.successes + successes
}

pub proof fn no_panels_leave_nothing_to_count(entries: [Entry]) {
  require entries.is_empty()
  claim Evidence.of(entries).findings.is_empty() and Evidence.of(entries).checks.is_empty()
  claim Evidence.of(entries).trusted.is_empty()
}

// Neither a false alarm nor a misreading is ever counted as a miss, or as a catch.
pub proof fn the_totals_are_kept_apart(played: Played) {
  spec (was, now) = (Evidence.of(played.earlier()), Evidence.of(played.entries))
  spec missed = Place.all.count(it => played.at(it) == :missed)
  spec caught = Place.all.count(it => played.at(it) == :caught)
  spec false_alarms = Place.all.count(it => played.at(it) == :false_alarm)
  claim grew_by(was.all_noticing(), now.all_noticing(), missed, caught)
  claim now.count(:false_alarm) == was.count(:false_alarm) + false_alarms

  findings_grow(played, it => it.outcome == :missed, it => played.at(it) == :missed)
  findings_grow(played, it => it.outcome == :caught, it => played.at(it) == :caught)
  findings_grow(played, it => it.outcome == :false_alarm, it => played.at(it) == :false_alarm)
}

pub proof fn every_guess_is_owned_up_to(played: Played) {
  spec (was, now) = (Evidence.of(played.earlier()), Evidence.of(played.entries))
  spec caught = Place.all.count(it => played.at(it) == :caught)
  spec noticed = Place.all.count(it => played.is_noticed_at(it))
  claim now.guess_count() == was.guess_count() + caught - noticed

  findings_grow(played, it => it.outcome == :caught, it => played.at(it) == :caught)
  trusted_findings_grow(played, it => it.outcome == :caught, it => played.is_noticed_at(it))
}

pub proof fn a_place_has_its_own_misses(played: Played, place: Place) {
  spec (was, now) = (Evidence.of(played.earlier()), Evidence.of(played.entries))
  spec (missed, noticed) = (Int(played.at(place) == :missed), Int(played.is_noticed_at(place)))
  claim grew_by(was.noticing_at(place), now.noticing_at(place), missed, noticed)

  trusted_findings_grow(
    played,
    it => it.place == place and it.outcome == :missed,
    it => it == place and played.at(it) == :missed,
  )
  trusted_findings_grow(
    played,
    it => it.place == place and it.outcome == :caught,
    it => it == place and played.is_noticed_at(it),
  )
}

pub proof fn a_zone_has_its_own_misses(played: Played, zone: Zone) {
  spec (was, now) = (Evidence.of(played.earlier()), Evidence.of(played.entries))
  spec missed = Place.all.count(it => it.zone == zone and played.at(it) == :missed)
  spec noticed = Place.all.count(it => it.zone == zone and played.is_noticed_at(it))
  claim grew_by(was.noticing_in(zone), now.noticing_in(zone), missed, noticed)

  trusted_findings_grow(
    played,
    it => it.place.zone == zone and it.outcome == :missed,
    it => it.zone == zone and played.at(it) == :missed,
  )
  trusted_findings_grow(
    played,
    it => it.place.zone == zone and it.outcome == :caught,
    it => it.zone == zone and played.is_noticed_at(it),
  )
}

pub proof fn a_dial_has_its_own_misses(played: Played, dial: DialId) {
  spec (was, now) = (Evidence.of(played.earlier()), Evidence.of(played.entries))
  spec missed = Place.all.count(it => played.dial_at(it) == dial and played.at(it) == :missed)
  spec noticed = Place.all.count(it => played.dial_at(it) == dial and played.is_noticed_at(it))
  spec alarms = Place.all.count(it => played.dial_at(it) == dial and played.at(it) == :false_alarm)
  claim grew_by(was.noticing_of(dial), now.noticing_of(dial), missed, noticed)
  claim now.false_alarms_on(dial) == was.false_alarms_on(dial) + alarms

  trusted_findings_grow(
    played,
    it => it.instrument == dial and it.outcome == :missed,
    it => played.dial_at(it) == dial and played.at(it) == :missed,
  )
  trusted_findings_grow(
    played,
    it => it.instrument == dial and it.outcome == :caught,
    it => played.dial_at(it) == dial and played.is_noticed_at(it),
  )
  findings_grow(
    played,
    it => it.instrument == dial and it.outcome == :false_alarm,
    it => played.dial_at(it) == dial and played.at(it) == :false_alarm,
  )
}

// Nobody can make a place, a zone or a dial look better by flagging all that's in service.
pub proof fn flagging_everything_mends_nothing(played: Played, place: Place, dial: DialId) {
  require every it: Place { played.report.flags.has(it) or played.panel.is_tagged_at(it) }

  spec (was, now) = (Evidence.of(played.earlier()), Evidence.of(played.entries))
  claim now.noticing_at(place) == was.noticing_at(place)
  claim now.noticing_in(place.zone) == was.noticing_in(place.zone)
  claim now.noticing_of(dial) == was.noticing_of(dial)

  // At least three gauges in service have nothing wrong, and those flags are false alarms.
  counts_match(
    played.panel.gauges,
    Place.all,
    it => not it.instrument.is_tagged and not it.is_out(),
    it => not played.panel.is_tagged_at(it) and played.at(it) == :false_alarm,
  )
  prove Place.all.count(it => played.at(it) == :false_alarm) >= 3

  // So no place has a miss or a catch that counts.
  prove every it: Place { played.at(it) != :missed and not played.is_noticed_at(it) }
  a_place_has_its_own_misses(played, place)
  a_zone_has_its_own_misses(played, place.zone)
  a_dial_has_its_own_misses(played, dial)
}

// A reading counts toward the dial and the scale of the gauge that was asked about, and no other.
pub proof fn a_reading_counts_once(played: Played, answer: Answer) {
  require played.report.answer == some(answer) and played.report.flags.has(answer.place)

  spec (was, now) = (Evidence.of(played.earlier()), Evidence.of(played.entries))
  spec gauge = played.panel.at(answer.place)
  spec wrong = Int(answer.amount is some(amount) and amount != gauge.reading())
  spec right = Int(answer.amount == some(gauge.reading()))
  claim grew_by(was.all_reading(), now.all_reading(), wrong, right)
  claim now.unread_count() == was.unread_count() + Int(answer.amount is none)
  claim every dial: DialId {
    if dial == gauge.instrument.id {
      grew_by(was.reading_of(dial), now.reading_of(dial), wrong, right)
    } else {
      now.reading_of(dial) == was.reading_of(dial)
    }
  }

  claim every scale: Scale {
    if scale == gauge.instrument.scale() {
      grew_by(was.reading_on(scale), now.reading_on(scale), wrong, right)
    } else {
      now.reading_on(scale) == was.reading_on(scale)
    }
  }

  prove mark(played.panel, played.report).check is some(check)
    and now.checks == was.checks + [check]
}

// However much was missed, no reading is counted unless a flagged gauge was asked about.
pub proof fn a_miss_is_no_misreading(played: Played) {
  require not (played.report.answer is some(answer) and played.report.flags.has(answer.place))
  claim Evidence.of(played.entries).checks == Evidence.of(played.earlier()).checks
}

// A count of findings grows by the number of places whose new finding is counted.
proof fn findings_grow(
  played: Played,
  is_counted: fn(Finding) -> Bool,
  counts_at: fn(Place) -> Bool,
) {
  spec (was, now) = (Evidence.of(played.earlier()), Evidence.of(played.entries))
  spec added = mark(played.panel, played.report).findings

  require every place: Place { is_counted(added[Int(place)]) == counts_at(place) }

  claim now.findings.count(is_counted)
    == was.findings.count(is_counted) + Place.all.count(counts_at)

  prove now.findings == was.findings + added
  counts_match(added, Place.all, is_counted, counts_at)
}

// So does a count of trusted findings, except at the places where the new one is a guess.
proof fn trusted_findings_grow(
  played: Played,
  is_counted: fn(Finding) -> Bool,
  counts_at: fn(Place) -> Bool,
) {
  spec (was, now) = (Evidence.of(played.earlier()), Evidence.of(played.entries))
  spec marks = mark(played.panel, played.report)

  require every place: Place {
    is_guess = played.at(place) == :caught and not played.is_noticed_at(place)
    (is_counted(marks.findings[Int(place)]) and not is_guess) == counts_at(place)
  }

  claim now.trusted.count(is_counted) == was.trusted.count(is_counted) + Place.all.count(counts_at)

  prove now.trusted == was.trusted + without_guesses(marks) by {
    trusted_is_appended(played.entries)
  }

  prove marks.count(:false_alarm) == Place.all.count(it => played.at(it) == :false_alarm) by {
    counts_match(
      marks.findings,
      Place.all,
      it => it.outcome == :false_alarm,
      it => played.at(it) == :false_alarm,
    )
  }

  prove without_guesses(marks).count(is_counted) == Place.all.count(counts_at) by {
    guesses_are_filtered(marks, is_counted)
    if marks.count(:false_alarm) >= 3 {
      counts_match(
        marks.findings,
        Place.all,
        it => it.outcome != :caught and is_counted(it),
        counts_at,
      )
    } else {
      counts_match(marks.findings, Place.all, is_counted, counts_at)
    }
  }
}

proof fn guesses_are_filtered(marks: Marks, is_counted: fn(Finding) -> Bool) {
  claim without_guesses(marks).count(is_counted)
    == if marks.count(:false_alarm) >= 3 {
      marks.findings.count(it => it.outcome != :caught and is_counted(it))
    } else {
      marks.findings.count(is_counted)
    }
}

proof fn trusted_is_appended(entries: [Entry]) {
  require entries.size > 0

  spec (earlier, last) = (entries[..entries.size - 1], entries[entries.size - 1])
  claim Evidence.of(entries).trusted == Evidence.of(earlier).trusted + without_guesses(last.marks)
}

proof fn counts_match<T>(
  items: [T],
  places: [Place],
  is_counted: fn(T) -> Bool,
  counts_at: fn(Place) -> Bool,
) {
  require items.size == places.size
  require every i in 0..places.size { is_counted(items[i]) == counts_at(places[i]) }
  claim items.count(is_counted) == places.count(counts_at)

  if places.size > 0 { counts_match(items[1..], places[1..], is_counted, counts_at) }
}

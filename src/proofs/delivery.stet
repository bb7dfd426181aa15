part of delivery

proof fn kinds_add_up(case: Case, charges: [Charge], day: CalendarDay, count: Int) {
  claim rules.total(case, charges, day, count)
    == lines_of_kind(:duty, case, charges, day, count)
      + lines_of_kind(:tax, case, charges, day, count)
      + lines_of_kind(:storage, case, charges, day, count)
      + lines_of_kind(:fee, case, charges, day, count)

  if count > 0 { kinds_add_up(case, charges, day, count - 1) }
}

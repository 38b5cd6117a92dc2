// Previewing a run, and printing it.
part of shop

pub const wall_size = 48

// What would happen if the press ran now.
pub fn Shop.preview(self) -> Run {
  spec jobs = @jobs.all.filter(staged => staged.stage == :on_sheet).map(staged => staged.job)
  claim result.inks == @shelf.chosen and result.posters.size == jobs.size
  claim every at, job in jobs { result.posters[at] == Poster(job, @shelf.chosen) }

  // No job on the sheet is left out.
  claim every staged in @jobs.all {
    if staged.stage == :on_sheet {
      any poster in result.posters { poster.job == staged.job }
    }
  }

  // Each poster is for a different job on the sheet, and no ink is in the run twice.
  claim result.posters.all_distinct(poster => poster.job.id)
  claim every poster in result.posters { @jobs.has_at(poster.job.id, :on_sheet) }
  claim result.inks.all_distinct(ink => ink) by { no_ink_is_chosen_twice(@shelf) }
  claim result.inks.size <= 5 and every ink in result.inks { @shelf.owned.has(ink) }
  claim result.posters.sum(poster => poster.job.format.cells()) <= 8

  claim every poster in result.posters {
    poster.inks == result.inks and (result.inks.is_empty() or poster.is_from_a_run())
  }

  // The bill is this press's, and has a wash for each layer that's shown as needing one.
  claim result.bill == @press.bill(@shelf.chosen) and result.layers == @press.layers(@shelf.chosen)
  claim result.bill.washes == result.layers.count(layer => layer.needs_wash)

  Run(@jobs.at(:on_sheet), @shelf.chosen, @press)
}

// Runs the press, which takes the rest of the day. It refuses unless `previewed` is still what
// would happen, so a second click or a change in another tab can't print something unseen.
pub fn Shop.print(edit self, previewed: Run) -> Bool {
  spec bill = (old @press).bill(old @shelf.chosen)
  spec takings = previewed.posters.sum(poster => poster.payment())
  spec bonuses = previewed.posters.sum(poster => poster.bonus())
  claim result
    == (previewed == (old self).preview()
      and not previewed.posters.is_empty()
      and not previewed.inks.is_empty()
      and bill.total() <= old @books.cash + takings + bonuses)
  claim if not result { identical(self, old self) }

  claim if result { @day == old @day + 1 and @has_new_offers() }
  claim if result { @has_todays_reprints() }
  claim if result { @diary.follows(old @diary, old @day, previewed.posters) }
  claim if result { @stars == (old self).stars_after(previewed.posters) }

  // The bill is charged once, however many posters share the sheet, and the books get one row.
  claim if result {
    @books.cash == old @books.cash + takings + bonuses - bill.total()
  }

  claim if result {
    @books.runs.last() is some(row)
      and @books.runs == old @books.runs + [row]
      and row.day == old @day
      and row.posters == previewed.posters.size
      and row.takings == takings
      and row.bonuses == bonuses
      and row.bill == bill
  }

  // The game is won by a mural with no color outside the museum's tolerance, and only once.
  spec has_good_mural = any poster in previewed.posters {
    poster.job.client == :museum
      and every pair in poster.matches { pair.gap() <= poster.job.tolerance }
  }

  claim if result {
    @won_on == if old @won_on is none and has_good_mural { old @day } else { old @won_on }
  }

  // The drums keep the run's last inks, and the next run starts with none chosen.
  claim if result {
    @press.drums.size == old @press.drums.size and every drum, held in @press.drums {
      held == left_on(old @press.drums, drum, previewed.layers)
    }
  }

  claim if result {
    @shelf.chosen.is_empty() and @shelf.owned == old @shelf.owned
  }

  // The posters that go on the wall are the ones that were previewed.
  claim if result { @wall == (old @wall + previewed.posters).last_items(48) }

  // The docket's other jobs stay as they were, unless they were due, and only reprints join them.
  claim if result {
    every staged in old @jobs.all {
      if staged.stage != :offered {
        @jobs.all.has(staged) == (staged.stage == :accepted and staged.job.due_on > old @day)
      }
    }
  }

  claim every staged in @jobs.all {
    staged.stage == :offered or staged.job.is_reprint() or (old @jobs.all).has(staged)
  }

  // No job is paid twice. Each is in this run once, was on the sheet, and is now done with for
  // good.
  claim if result { previewed.posters.all_distinct(poster => poster.job.id) }
  claim if result {
    every poster in previewed.posters {
      (old @jobs).has_at(poster.job.id, :on_sheet) and @is_done_with(poster.job.id)
    }
  }

  // Nothing is left on the sheet to be charged for or paid for again.
  claim if result {
    every staged in @jobs.all { staged.stage != :on_sheet }
  }

  if previewed != @preview() or refusal_to_print(previewed, @books.cash) is not none {
    return false
  }

  prove previewed.posters.all_distinct(poster => poster.job.id)
  @books.record(Entry {
    day: @day,
    posters: previewed.posters.size,
    takings: previewed.takings(),
    bonuses: previewed.bonuses(),
    bill: previewed.bill,
  })

  @press.run(previewed.inks)
  @shelf.put_away()
  @jobs.clear_sheet()
  @wall = (@wall + previewed.posters).last_items(wall_size).list()
  if @won_on is none and previewed.posters.any(wins_the_game) { @won_on = @day }
  @turn_day(previewed.posters)
  true
}

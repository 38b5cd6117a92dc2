// How one day ends, and the next begins.
part of shop

// How every day begins. There are four new offers, and the museum makes one of them just if the
// shop has 90 stars, hasn't won, and has no mural on its docket.
pub spec fn Shop.has_new_offers(self) -> Bool {
  is_on_docket = any staged in @jobs.all {
    staged.stage != :offered and staged.job.client == :museum
  }

  is_offered = any staged in @jobs.all { staged.stage == :offered and staged.job.client == :museum }
  @jobs.all.count(staged => staged.stage == :offered) == 4
    and is_offered == (@stars >= 90 and @won_on is none and not is_on_docket)
    and every staged in @jobs.all {
      if staged.stage == :offered {
        staged.job.offered_on == @day and @day + 1 <= staged.job.due_on <= @day + 3
      }
    }
}

// Each day also begins with the reprints that are due on it, and no others, waiting on the docket.
pub spec fn Shop.has_todays_reprints(self) -> Bool {
  opaque
  @jobs.all.filter(staged => staged.job.is_reprint())
    == @diary.reprints_on(@day).map(job => StagedJob { job, stage: :accepted })
}

// The stars that the shop will have tomorrow, if today ends with these posters printed. Each
// verdict counts, and so does each job that's missed.
pub spec fn Shop.stars_after(self, printed: [Poster]) -> Int {
  max(@stars + printed.sum(poster => stars_for(poster)) - @cost_of_missed_jobs(printed), 0)
}

pub spec fn Shop.cost_of_missed_jobs(self, printed: [Poster]) -> Int {
  @jobs.all
    .filter(staged => staged.job.due_on <= @day and is_left_unprinted(staged, printed))
    .sum(staged => cost_of_missing(staged.job))
}

// A run prints the whole sheet, and closing early prints none of it.
spec fn is_left_unprinted(staged: StagedJob, printed: [Poster]) -> Bool {
  staged.stage == :accepted or (staged.stage == :on_sheet and printed.is_empty())
}

pub fn Shop.close_early(edit self) {
  claim @day == old @day + 1 and @has_new_offers()
  claim @has_todays_reprints() and @diary.follows(old @diary, old @day, [])
  claim @stars == (old self).stars_after([])

  // The docket's jobs stay as they were, unless they were due, and only reprints join them.
  claim every staged in old @jobs.all {
    if staged.stage != :offered { @jobs.all.has(staged) == (staged.job.due_on > old @day) }
  }

  claim every staged in @jobs.all {
    staged.stage == :offered or staged.job.is_reprint() or (old @jobs.all).has(staged)
  }

  // Waiting is free.
  claim identical(@books, old @books) and identical(@wall, old @wall)
  claim identical(@press, old @press) and identical(@shelf, old @shelf)

  @turn_day([])
}

// Turns to the next day, once these posters have been printed and have left the docket. The rules
// are claimed by `print` and `close_early`, and the claims from here on are steps for their proofs.
fn Shop.turn_day(edit self, printed: [Poster]) {
  proved require @could_have_printed(printed)
  claim @day == old @day + 1 and @has_new_offers() and @has_todays_reprints()
  claim @diary.follows(old @diary, old @day, printed)
  claim @stars == (old self).stars_after(printed)
  claim identical(self, Shop { ..old self, day: @day, stars: @stars, jobs: @jobs, diary: @diary })
  claim every staged in old @jobs.all {
    if staged.stage != :offered { @jobs.all.has(staged) == (staged.job.due_on > old @day) }
  }

  claim every staged in @jobs.all { (old @jobs.all).has(staged) or is_new_on(staged, @day) }

  @end_day(printed)
  @begin_next_day()
}

// Settles today's stars, and drops the jobs and the standing orders that don't go on to tomorrow.
fn Shop.end_day(edit self, printed: [Poster]) {
  proved require @could_have_printed(printed)
  claim @stars == (old self).stars_after(printed)
  claim @jobs.all
    == (old @jobs.all).filter(staged => staged.stage != :offered and staged.job.due_on > @day)
  claim @diary.follows(old @diary, @day, printed)
  claim identical(self, Shop { ..old self, stars: @stars, jobs: @jobs, diary: @diary })

  @stars += star_change(@stars, printed, @jobs.due_by(@day))
  @jobs.end_day(@day)
  @diary.end_day(@day, printed)
}

// Brings the new day's offers, and then its reprints.
fn Shop.begin_next_day(edit self) {
  proved require every staged in @jobs.all {
    staged.stage != :offered and not staged.job.is_reprint()
  }

  claim @day == old @day + 1 and @has_new_offers() and @has_todays_reprints()
  claim every staged in old @jobs.all { @jobs.all.has(staged) }
  claim every staged in @jobs.all { (old @jobs.all).has(staged) or is_new_on(staged, @day) }
  claim identical(self, Shop { ..old self, day: @day, jobs: @jobs })

  @day += 1
  @open_counter()
  @jobs.add_reprints(@diary.reprints_on(@day))
}

fn Shop.open_counter(edit self) {
  proved require every staged in @jobs.all {
    staged.stage != :offered and staged.job.id < first_id(@day)
  }

  claim @has_new_offers() and identical(self, Shop { ..old self, jobs: @jobs })
  claim @jobs.all.count(staged => staged.stage != :offered) == old @jobs.all.size
  claim every staged in old @jobs.all { @jobs.all.has(staged) }
  claim every staged in @jobs.all {
    (old @jobs.all).has(staged)
      or (staged.stage == :offered
        and is_offer_id(staged.job.id, @day)
        and not staged.job.is_reprint())
  }

  is_mural_taken = @won_on is not none or @jobs.all.any(staged => staged.job.client == :museum)
  @jobs.add_offers(@town().offers(is_mural_taken))
}

// Whether these posters are one run from the shop's inks, which has left the sheet empty.
spec fn Shop.could_have_printed(self, printed: [Poster]) -> Bool {
  printed.all_distinct(poster => poster.job.id)
    and (printed.is_empty() or every staged in @jobs.all { staged.stage != :on_sheet })
    and every poster in printed {
      poster.is_from_a_run() and poster.inks.all(ink => @shelf.owned.has(ink))
    }
}

spec fn is_new_on(staged: StagedJob, day: Int) -> Bool {
  staged.job.id >= first_id(day)
    and staged.stage == if staged.job.is_reprint() { :accepted } else { :offered }
}

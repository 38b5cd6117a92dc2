// How one day ends, and the next begins.
part of shop

// How every day begins. There are four new offers, and the museum makes one of them just if the
// shop has 90 stars, hasn't won, and has no mural on its docket.
pub spec fn Shop.has_new_offers(self) -> Bool {
  is_on_docket = any staged in @jobs.all {
    staged.stage != :offered and staged.job.client == :museum
  }

  is_offered = any staged in @jobs.all { staged.stage == :offered and staged.job.client == :museum }
  @jobs.all.count(staged => staged.stage == :offered) == 4
    and is_offered == (@stars >= 90 and @won_on is none and not is_on_docket)
    and every staged in @jobs.all {
      if staged.stage == :offered {
        staged.job.offered_on == @day and @day + 1 <= staged.job.due_on <= @day + 3
      }
    }
}

// Each day also begins with the reprints that are due on it, and no others, waiting on the docket.
pub spec fn Shop.has_todays_reprints(self) -> Bool {
  opaque
  @jobs.all.filter(staged => staged.job.is_reprint())
    == @diary.reprints_on(@day).map(job => StagedJob { job, stage: :accepted })
}

pub fn Shop.end_day(edit self) {
  claim @day == old @day + 1 and @has_new_offers()
  claim @has_todays_reprints() and @diary.follows(old @diary, old @day, [])

  // Each job that was due costs stars, and an offer that wasn't taken costs none.
  spec missed = (old @jobs.all)
    .filter(staged => staged.stage != :offered and staged.job.due_on <= old @day)
    .sum(staged => cost_of_missing(staged.job))
  claim @stars == max(old @stars - missed, 0)

  // The docket's other jobs stay as they were.
  claim every staged in old @jobs.all {
    if staged.stage != :offered { @jobs.all.has(staged) == (staged.job.due_on > old @day) }
  }

  // Waiting is free.
  claim identical(@books, old @books) and identical(@wall, old @wall)
  claim identical(@press, old @press) and identical(@shelf, old @shelf)
  claim every staged in @jobs.all {
    staged.stage == :offered or staged.job.is_reprint() or (old @jobs.all).has(staged)
  }

  @turn_day([])
}

// Ends a day on which these posters were printed, and have left the docket.
fn Shop.turn_day(edit self, printed: [Poster]) {
  proved require printed.all_distinct(poster => poster.job.id)
  proved require every poster in printed {
    poster.is_from_a_run() and poster.inks.all(ink => @shelf.owned.has(ink))
  }

  claim @day == old @day + 1 and @has_new_offers() and @has_todays_reprints()
  claim @diary.follows(old @diary, old @day, printed)
  claim identical(self, Shop { ..old self, day: @day, stars: @stars, jobs: @jobs, diary: @diary })

  spec missed = (old @jobs.all)
    .filter(staged => staged.stage != :offered and staged.job.due_on <= old @day)
    .sum(staged => cost_of_missing(staged.job))
  claim @stars == max(old @stars + printed.sum(poster => stars_for(poster)) - missed, 0)

  claim every staged in old @jobs.all {
    if staged.stage != :offered { @jobs.all.has(staged) == (staged.job.due_on > old @day) }
  }

  claim every staged in @jobs.all {
    (old @jobs.all).has(staged)
      or (staged.job.id >= first_id(@day)
        and staged.stage == if staged.job.is_reprint() { :accepted } else { :offered })
  }

  prove @jobs.due_by(@day).sum(job => cost_of_missing(job)) == missed
  @stars += star_change(@stars, printed, @jobs.due_by(@day))
  @open_counter()
  @diary.end_day(@day - 1, printed)
  @jobs.add_reprints(@diary.reprints_on(@day))
}

// Moves on to the next day and its offers.
fn Shop.open_counter(edit self) {
  claim identical(self, Shop { ..old self, day: @day, jobs: @jobs })
  claim @day == old @day + 1 and @has_new_offers()
  claim every staged in old @jobs.all {
    if staged.stage != :offered { @jobs.all.has(staged) == (staged.job.due_on > old @day) }
  }

  claim every staged in @jobs.all {
    (old @jobs.all).has(staged) or (staged.stage == :offered and staged.job.id >= first_id(@day))
  }

  // Yesterday's reprints have gone, so today's will find their places and their ids free.
  claim @jobs.all.count(staged => staged.stage != :offered) + @diary.running.size <= 6
  claim every staged in @jobs.all {
    not staged.job.is_reprint()
      and (staged.job.id < first_id(@day) or is_offer_id(staged.job.id, @day))
  }

  @day += 1
  @jobs.end_day(@day - 1, @arrivals())
  prove @jobs.all.count(staged => staged.stage != :offered) + @diary.running.size <= 6
  prove @jobs.all.count(staged => staged.stage != :offered and not staged.job.is_reprint())
    <= @jobs.all.count(staged => staged.stage != :offered)
}

// The museum takes the last place at the counter until it has had its mural.
fn Shop.arrivals(self) -> List<Job> {
  spec is_on_docket = any staged in @jobs.all {
    staged.job.client == :museum and staged.stage != :offered and staged.job.due_on >= @day
  }

  claim result.size == 4 and result.all_distinct(job => job.id)
  claim every job in result { is_offer_id(job.id, @day) }
  claim every job in result { not job.is_reprint() }
  claim every job in result {
    job.offered_on == @day and @day + 1 <= job.due_on <= @day + 3
  }

  claim result.count(job => job.client == :museum)
    == if @stars >= 90 and @won_on is none and not is_on_docket { 1 } else { 0 }

  offers = @town().offers()
  is_on_docket =
    @jobs.docket().any(staged => staged.job.client == :museum and staged.job.due_on >= @day)
  if @rank() != :master or @won_on is not none or is_on_docket { return offers }
  offers.first_items(3).list() + [mural_job(@day)]
}

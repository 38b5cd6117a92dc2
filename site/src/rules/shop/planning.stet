// Filling the docket and the sheet, and picking the inks.
part of shop

// A standing order holds a place on the docket from signing until it ends, and its reprints use it.
pub fn Shop.places_used(self) -> Int {
  spec ordinary = @jobs.all.count(staged => staged.stage != :offered and staged.job.reprint is none)
  claim result == ordinary + @diary.running.size and result <= 6

  @jobs.docket().count(staged => not staged.job.is_reprint()) + @diary.running.size
}

pub fn Shop.is_docket_full(self) -> Bool { @places_used() >= docket_size }

pub type SignRefusal = diary_full | docket_full

// Why none of today's proposals can be signed.
pub fn Shop.refusal_to_sign(self) -> SignRefusal? {
  if @diary.is_full() { return :diary_full }
  if @is_docket_full() { return :docket_full }
  none
}

pub fn Shop.sign(edit self, order: StandingOrder) -> ignorable Bool {
  claim result
    == ((old @diary.proposals).has(order)
      and old @diary.running.size < 2
      and (old self).places_used() < 6)
  claim if result {
    @diary.running == old @diary.running + [order] and not @diary.proposals.has(order)
  } else {
    identical(self, old self)
  }

  // It's free, and moves no job.
  claim identical(self, Shop { ..old self, diary: @diary })

  @refusal_to_sign() is none and @diary.sign(order)
}

pub fn Shop.accept(edit self, id: Int) -> ignorable Bool {
  claim result == ((old @jobs).has_at(id, :offered) and (old self).places_used() < 6)
  claim if result { @jobs.has_moved(old @jobs, id, :accepted) } else { identical(self, old self) }

  // Reprints use their orders' places, so a free place means that there's room for a job.
  prove @jobs.all.count(staged => staged.stage != :offered)
    <= @jobs.all.count(staged => staged.stage != :offered and not staged.job.is_reprint())
      + @jobs.all.count(staged => staged.job.is_reprint())
  not @is_docket_full() and @jobs.accept(id)
}

pub fn Shop.hand_back(edit self, id: Int) -> ignorable Bool {
  claim result == any staged in old @jobs.all {
    staged.job.id == id and staged.stage != :offered and staged.job.offered_on == @day
  }

  claim if result { @jobs.has_moved(old @jobs, id, :offered) } else { identical(self, old self) }

  claim every staged in old @jobs.all {
    if staged.job.id == id and staged.job.is_reprint() { not result }
  }

  @jobs.hand_back(id, @day)
}

pub fn Shop.put_on_sheet(edit self, id: Int) -> ignorable Bool {
  spec used = (old @jobs.all).sum(staged => if staged.stage == :on_sheet {
    staged.job.format.cells()
  } else {
    0
  })

  claim result == any staged in old @jobs.all {
    staged.job.id == id and staged.stage == :accepted and used + staged.job.format.cells() <= 8
  }

  claim if result { @jobs.has_moved(old @jobs, id, :on_sheet) } else { identical(self, old self) }

  @jobs.put_on_sheet(id)
}

pub fn Shop.take_off_sheet(edit self, id: Int) -> ignorable Bool {
  claim result == (old @jobs).has_at(id, :on_sheet)
  claim if result { @jobs.has_moved(old @jobs, id, :accepted) } else { identical(self, old self) }

  @jobs.take_off_sheet(id)
}

pub fn Shop.toggle_ink(edit self, ink: Ink) -> ignorable Bool { @shelf.toggle(ink) }

pub fn Shop.reorder_ink(edit self, ink: Ink, to: Size) -> ignorable Bool { @shelf.reorder(ink, to) }

// Plans a batch of changes, and makes it. Each tree is edited in its own order, so that a large
// batch passes through each page once.

part of rankings

// About this much of the log goes to each update in a large batch.
const usual_update_size = 44

// Makes the changes in order, as one logged action with one sync. If any is refused, none is made.
pub fn Rankings.apply(edit self, changes: [Change])
    fails Refusal | DriveFailed | Damage | MustReopen uses Drive {
  // A batch is one logged action too, and no count is remembered from before it.
  claim ActionLog.append.calls.size <= 1
  claim if fails Refusal { ActionLog.append never called and Store.perform never called }
  claim after ActionLog.append(_, _) returned _ { KnownCounts.forget_all called }

  // Every count stays right, and no branch is left with an only child.
  claim if succeeds and has_sound_trees(old @store) and @store.model.is_faithful {
    has_sound_trees(@store) and stays_forked(@store, old @store)
  }

  @store.check_usable()
  var plan = Plan.new(edit @store, changes)
  if plan.size() == 0 and plan.in_courses.is_empty() { return }

  @store.act((edit store) => {
    store.reserve_action(plan.size() * usual_update_size)
    plan.edit_numbers(edit store)
    edit_courses(edit store, plan.in_courses.take())
    listing_edits = replace(edit plan, Plan {}).into_listing_edits()
    edit_listing(edit store, listing_edits)
  })

  @known.forget_all()
}

// A new score for an applicant who stays listed, and where their key is in the tree by number.
type Correction { number: ApplicationNumber, before: i32, after: i32, page: PageId, slot: u16 }

// A batch's net effect. The others are additions and withdrawals. `in_courses` has each update that
// affects a course, whether or not it also changes a score.
type Plan {
  corrections: List<Correction> = [],
  others: List<ScoreUpdate> = [],
  in_courses: List<Update> = [],
}

spec fn Plan.points_into(self, trees: Trees) -> Bool {
  every correction in @corrections {
    correction.slot < trees.forest.node(correction.page).keys.size
      and trees.forest.node(correction.page).root == trees.numbers
  }
}

// Fails with the refusal for the lowest number, if there is one.
fn Plan.new(edit store: Store, changes: [Change]) -> Plan {
  claim if succeeds { store.model.has_only_read_since(old store.model) }
  claim if succeeds and has_sound_trees(old store) and store.model.is_faithful {
    result.points_into(trees_of(store))
  }

  // The index breaks ties, so one applicant's changes stay in order.
  order = SortedPairs.of(changes.size, index => (u64(changes[index].number()), u64(index)))
  var plan = Plan {}, before = unlisted, after = unlisted
  plan.corrections.reserve_exact(changes.size)
  var sweep = Sweep.new()
  for turn in 0..changes.size {
    invariant if has_sound_trees(old store) and store.model.is_faithful {
      plan.points_into(trees_of(store))
        and sweep.is_in(store.model.forest, by_number.root(store.pager))
    }

    found = by_number.find_next_by_stem(
      edit store,
      edit sweep,
      turn,
      changes.size,
      later => last_number_key(Int(order.at(later).0)),
    )
    changes.prefetch(Int(order.at(min(turn + 16, changes.size - 1)).1))
    (number, index) = order.at(turn)
    is_their_first = turn == 0 or order.at(turn - 1).0 != number
    if is_their_first {
      before = Standing { score: score_in(found), course: find_course(edit store, Int(number)) }
      after = before
    }

    change = changes[Int(index)]
    if change.refusal(after.score is not none) is some(reason) { fail reason }
    after = change.standing_after(after)

    is_their_last = turn + 1 == changes.size or order.at(turn + 1).0 != number
    if is_their_last {
      plan.add(Update { number: Int(number), before, after }, found)
    }
  }

  plan
}

// `found` is the applicant's key in the tree by number, if they have one.
inline fn Plan.add(edit self, update: Update, found: Found?) {
  if update.changes_a_course() { @in_courses.push(update) }
  if not update.changes_overall() { return }
  scores = update.scores()
  if (found, scores.before, scores.after) is (some(entry), some(old_score), some(new_score)) {
    @corrections.push(Correction {
      number: update.number,
      before: i32(old_score),
      after: i32(new_score),
      page: entry.at.page,
      slot: u16(entry.at.slot),
    })
  } else {
    @others.push(scores)
  }
}

// This is how many updates there are to the overall rankings.
fn Plan.size(self) -> Size { @corrections.size + @others.size }

inline fn Plan.update_at(self, index: Size) -> ScoreUpdate {
  Correction { number, before, after, .. } =
    @corrections.get(index) else return @others[index - @corrections.size]
  ScoreUpdate { number, before: Int(before), after: Int(after) }
}

fn Plan.edit_numbers(self, edit store: Store) {
  spec was = trees_of(old store)
  spec applies = was.is_sound() and @points_into(was)
  claim if succeeds { store.model.comes_after(old store.model) }
  claim if succeeds and applies and store.model.is_faithful {
    has_sound_trees(store) and stays_forked(store, old store)
  }

  // Whatever moves keys comes last, so that each correction's is still where it was found.
  var crowded = List<ScoreUpdate>(), start: Size = 0
  while start < @corrections.size {
    end = read_next_leaves(edit store, start, @corrections.size, index => @corrections[index].page)
    for index in start..end {
      invariant if applies and store.model.is_faithful {
        store.model.forest.has_sound_trees_of(was.forest, was.numbers)
          and stays_forked(store, old store)
          and @points_into(trees_of(store))
      }

      Correction { number, after, page: id, slot, .. } = @corrections[index]
      key = Applicant { number, score: after }.number_key()
      if not overwrite(edit store, Spot { page: id, slot }, key) { crowded.push(@update_at(index)) }
    }

    start = end
  }

  for update in (crowded + @others).sorted_by(each_update => each_update.number) {
    invariant if applies and store.model.is_faithful {
      store.model.forest.has_sound_trees_of(was.forest, was.numbers)
        and stays_forked(store, old store)
    }

    update_key(edit store, by_number, update.keys(Applicant.number_key))
  }

  proof if applies and store.model.is_faithful {
    the_directory_stays_sound(trees_of(store), was, was.numbers)
  }
}

// This takes the plan, so that its memory is free while the listing is edited.
fn Plan.into_listing_edits(take self) -> PairEdits {
  PairEdits.of(@size(), (index, is_new) => {
    ScoreUpdate { number, before, after } = @update_at(index)
    Applicant { number, score: try if is_new { after } else { before } }.listing_pair()
  })
}

fn edit_listing(edit store: Store, pairs: PairEdits) {
  spec was = trees_of(old store)
  claim if succeeds { store.model.comes_after(old store.model) }
  claim if succeeds and was.is_sound() and store.model.is_faithful {
    has_sound_trees(store) and stays_forked(store, old store)
  }

  by_score.change_each(edit store, pairs.size(), index => {
    (pair, is_new) = pairs.at(index)
    (Applicant.from_listing_pair(pair).listing_key(), is_new)
  })

  proof if was.is_sound() and store.model.is_faithful {
    the_directory_stays_sound(trees_of(store), was, was.listing)
  }
}

// The updates have to be in the order of their numbers.
fn edit_courses(edit store: Store, updates: [Update]) {
  spec was = trees_of(old store)
  claim if succeeds { store.model.comes_after(old store.model) }
  claim if succeeds and was.is_sound() and store.model.is_faithful {
    trees_of(store).has_overall_of(was)
  }

  if updates.is_empty() { return }
  trees = CourseTrees.open(edit store)
  for update in updates { trees.update_member(edit store, update) }

  pairs = course_edits(updates)
  var start: Size = 0
  while start < pairs.size() {
    invariant if was.is_sound() and store.model.is_faithful {
      trees.are_in(trees_of(store)) and trees_of(store).has_overall_of(was)
    }

    start = trees.edit_next_course(edit store, pairs, start)
  }
}

// Edits the course whose pairs start here, and returns where they end.
fn CourseTrees.edit_next_course(self, edit store: Store, pairs: PairEdits, start: Size) -> Size {
  spec was = trees_of(old store)
  claim if succeeds { store.model.comes_after(old store.model) }
  claim if succeeds and @are_in(was) and store.model.is_faithful {
    trees_of(store).has_overall_of(was)
  }

  (course, end) = course_run(start, pairs.size(), index => pairs.at(index).0)
  listing = @open_listing(edit store, course)
  spec opened = trees_of(store)
  listing.change_each(edit store, end - start, index => {
    (pair, is_new) = pairs.at(start + index)
    (from_course_pair(pair).1.listing_key(), is_new)
  })

  proof if @are_in(was) and store.model.is_faithful {
    the_directory_stays_sound(trees_of(store), opened, listing.root(store.pager))
  }

  @close_if_empty(edit store, course, listing)
  end
}

fn course_edits(updates: [Update]) -> PairEdits {
  PairEdits.of(updates.size, (index, is_new) => {
    Update { number, before, after } = updates[index]
    Standing { score, course } = if is_new { after } else { before }
    course_pair(try course, Applicant { number, score: try score })
  })
}

// The trees that hold the courses. A drive has none of them until someone is first in a course.
//
// A key has no room for a course beside a score and a number, so each course has a tree of its own,
// with the same keys as the overall listing. That tree lasts only while the course has applicants.

part of rankings

// These are the store's anchors. `members` finds an applicant's course by their number, and
// `directory` finds the root of a course's listing.
type CourseTrees { members: Tree, directory: Tree }

fn CourseTrees.at(roots: Anchors) -> CourseTrees {
  CourseTrees {
    members: Tree { ..by_number, home: :page(roots.0) },
    directory: Tree { ..by_number, home: :page(roots.1) },
  }
}

// Makes the trees if the drive has none yet.
fn CourseTrees.open(edit store: Store) -> CourseTrees {
  spec was = trees_of(old store)
  claim if succeeds { store.model.comes_after(old store.model) }
  claim if succeeds and was.is_sound() and store.model.is_faithful {
    result.are_in(trees_of(store)) and trees_of(store).has_contents_of(was)
  }

  if store.anchors is some(earlier) { return CourseTrees.at(earlier) }
  roots = (create_root(edit store), create_root(edit store))
  store.anchor(roots)
  proof if was.is_sound() and store.model.is_faithful {
    only_a_root_has_keys(was.forest, roots.0)
    only_a_root_has_keys(was.forest, roots.1)
    prove every course: Course {
      every root: PageId { trees_of(store).entries(course, root) == 0 }
    }

    prove trees_of(store).has_sound_directory()
    lines_add_up(trees_of(store), was, none, 0, none, none)
  }

  CourseTrees.at(roots)
}

fn listing_at(root: PageId) -> Tree { Tree { ..by_score, home: :page(root) } }

fn find_course(edit store: Store, number: ApplicationNumber) -> Course? {
  spec was = trees_of(old store)
  claim if succeeds { store.model.has_only_read_since(old store.model) }
  claim if succeeds and was.is_sound() and store.model.is_faithful {
    if result is some(course) { was.member_copies(member_key(number, course)) > 0 }
  }

  members = CourseTrees.at(try store.anchors).members
  found = try members.find_by_stem(edit store, last_number_key(number))
  proof a_key_in_a_leaf_is_counted(was.forest, found.at)
  Int(payload(found.key))
}

// It's none if the course has nobody.
fn find_listing(edit store: Store, course: Course) -> Tree? {
  spec was = trees_of(old store)
  claim if succeeds { store.model.has_only_read_since(old store.model) }
  claim if succeeds and was.is_sound() and store.model.is_faithful {
    if result is some(listing) { was.entries(course, listing.root(store.pager)) > 0 }
  }

  directory = CourseTrees.at(try store.anchors).directory
  found = try directory.find_by_stem(edit store, last_directory_key(course))
  proof a_key_in_a_leaf_is_counted(was.forest, found.at)
  listing_at(payload(found.key))
}

fn update_courses(edit store: Store, update: Update) {
  spec was = trees_of(old store)
  claim if succeeds { store.model.comes_after(old store.model) }
  claim if succeeds and was.is_sound() and store.model.is_faithful {
    trees_of(store).has_overall_of(was) and update.swaps_course_keys(was, trees_of(store))
  }

  trees = CourseTrees.open(edit store)
  trees.update_member(edit store, update)
  (old_key, new_key) = update.scores().keys(Applicant.listing_key)
  if update.before.course is some(course) and update.after.course == course {
    return trees.update_listing(edit store, course, (old_key, new_key))
  }

  if update.before.course is some(course) {
    trees.update_listing(edit store, course, (old_key, none))
  }

  if update.after.course is some(course) {
    trees.update_listing(edit store, course, (none, new_key))
  }
}

fn CourseTrees.update_member(self, edit store: Store, update: Update) {
  spec was = trees_of(old store)
  claim if succeeds { store.model.comes_after(old store.model) }
  claim if succeeds and @are_in(was) and store.model.is_faithful {
    trees_of(store).has_overall_of(was)
      and trees_of(store).has_members_of(
        was,
        update.member_key_in(update.before.course),
        update.member_key_in(update.after.course),
      )
      and trees_of(store).has_courses_of(was, none, none, none)
  }

  if update.before.course == update.after.course { return }
  old_key = update.before.course.map(course => member_key(update.number, course))
  new_key = update.after.course.map(course => member_key(update.number, course))
  update_key(edit store, @members, (old_key, new_key))
  proof if @are_in(was) and store.model.is_faithful {
    the_listings_stay(trees_of(store), was, @members.root(store.pager))
  }
}

fn CourseTrees.update_listing(self, edit store: Store, course: Course, keys: (TreeKey?, TreeKey?)) {
  spec was = trees_of(old store)
  claim if succeeds { store.model.comes_after(old store.model) }
  claim if succeeds and @are_in(was) and store.model.is_faithful {
    trees_of(store).has_overall_of(was)
      and trees_of(store).has_members_of(was, none, none)
      and trees_of(store).has_courses_of(was, course, keys.0, keys.1)
  }

  listing = @open_listing(edit store, course)
  spec opened = trees_of(store)
  update_key(edit store, listing, keys)
  proof if @are_in(was) and store.model.is_faithful {
    one_listing_changes(trees_of(store), opened, course, listing.root(store.pager), keys.0, keys.1)
  }

  @close_if_empty(edit store, course, listing)
}

// Makes the listing if the course has none.
fn CourseTrees.open_listing(self, edit store: Store, course: Course) -> Tree {
  spec was = trees_of(old store)
  claim if succeeds { store.model.comes_after(old store.model) }
  claim if succeeds and @are_in(was) and store.model.is_faithful {
    (now, root) = (trees_of(store), result.root(store.pager))
    now.has_contents_of(was) and now.entries(course, root) > 0 and now.can_be_listing(root)
  }

  if find_listing(edit store, course) is some(listing) { return listing }
  root = create_root(edit store)
  @directory.insert(edit store, directory_key(course, root))
  proof if @are_in(was) and store.model.is_faithful {
    an_empty_listing_changes_nothing(trees_of(store), was, course, root)
  }

  listing_at(root)
}

fn CourseTrees.close_if_empty(self, edit store: Store, course: Course, listing: Tree) {
  spec was = trees_of(old store)
  spec root = listing.root(old store.pager)
  spec applies = @are_in(was) and was.entries(course, root) > 0
  claim if succeeds { store.model.comes_after(old store.model) }
  claim if succeeds and applies and store.model.is_faithful { trees_of(store).has_contents_of(was) }

  if not listing.release_if_empty(edit store) { return }
  @directory.remove(edit store, directory_key(course, listing.root(store.pager)))
  proof if applies and store.model.is_faithful {
    prove was.can_be_listing(root)
    an_empty_listing_changes_nothing(was, trees_of(store), course, root)
  }
}

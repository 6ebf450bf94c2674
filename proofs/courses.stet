// What the courses' trees hold, and why editing one of them leaves the others as they were.

part of rankings

// All of a store's trees. `listing` and `numbers` are the roots of the two overall ones.
spec data Trees { forest: Forest, listing: PageId, numbers: PageId, anchors: Anchors? }

spec fn trees_of(store: Store) -> Trees {
  Trees {
    forest: store.model.forest,
    listing: by_score.root(store.pager),
    numbers: by_number.root(store.pager),
    anchors: store.anchors,
  }
}

// Says whether the trees are whole with the right counts, and each has a root of its own.
spec fn Trees.is_sound(self) -> Bool {
  @forest.is_sound()
    and @forest.has_root(@listing)
    and @forest.has_root(@numbers)
    and if @anchors is some((members, directory)) {
      @is_later_root(members)
        and @is_later_root(directory)
        and members != directory
        and @has_sound_directory()
    }
}

spec fn Trees.is_later_root(self, root: PageId) -> Bool {
  @forest.has_root(root) and root != @listing and root != @numbers
}

spec fn Trees.can_be_listing(self, root: PageId) -> Bool {
  @is_later_root(root)
    and @anchors is some((members, directory))
    and root != members
    and root != directory
}

spec fn Trees.has_sound_directory(self) -> Bool {
  opaque

  every course: Course {
    every root: PageId {
      if @entries(course, root) > 0 {
        @can_be_listing(root)
          and every other: Course { @entries(other, root) == Int(other == course) }
      }
    }
  }
}

// How many times the directory gives this root for this course.
spec fn Trees.entries(self, course: Course, root: PageId) -> Int {
  (_, directory) = @anchors else return 0
  @forest.copies(directory, directory_key(course, root))
}

spec fn Trees.member_copies(self, key: TreeKey) -> Int {
  (members, _) = @anchors else return 0
  @forest.copies(members, key)
}

// How many times a course lists a key in the tree that has this root.
spec fn Trees.lines(self, course: Course, root: PageId, key: TreeKey) -> Int {
  opaque

  if @entries(course, root) > 0 { @forest.copies(root, key) } else { 0 }
}

// How many times a course lists a key, in any tree that the directory gives for it.
spec fn Trees.course_copies(self, course: Course, key: TreeKey) -> Int {
  opaque

  @lines_below(course, key, 1 << 32)
}

spec fn Trees.lines_below(self, course: Course, key: TreeKey, end: Int) -> Int {
  decreases max(end, 0)

  root = PageId.of(end - 1) else return 0
  @lines_below(course, key, end - 1) + @lines(course, root, key)
}

// Says whether these are sound trees in which at most the courses have changed.
spec fn Trees.has_overall_of(self, earlier: Trees) -> Bool {
  @is_sound()
    and (@forest.is_forked() or not earlier.forest.is_forked())
    and @listing == earlier.listing
    and @numbers == earlier.numbers
    and every key: TreeKey {
      @forest.copies(@listing, key) == earlier.forest.copies(@listing, key)
    }
    and every key: TreeKey {
      @forest.copies(@numbers, key) == earlier.forest.copies(@numbers, key)
    }
}

spec fn Trees.has_members_of(self, earlier: Trees, removed: TreeKey?, added: TreeKey?) -> Bool {
  every key: TreeKey {
    @member_copies(key) == earlier.member_copies(key) + Int(added == key) - Int(removed == key)
  }
}

// Says whether one course has lost a copy of `removed` and gained one of `added`, and no other has
// changed.
spec fn Trees.has_courses_of(
  self,
  earlier: Trees,
  changed: Course?,
  removed: TreeKey?,
  added: TreeKey?,
) -> Bool {
  every course: Course {
    every key: TreeKey {
      @course_copies(course, key)
        == earlier.course_copies(course, key)
          + if changed == course { Int(added == key) - Int(removed == key) } else { 0 }
    }
  }
}

spec fn Trees.has_contents_of(self, earlier: Trees) -> Bool {
  @has_overall_of(earlier)
    and @has_members_of(earlier, none, none)
    and @has_courses_of(earlier, none, none, none)
}

spec fn Trees.has_lines_of(
  self,
  earlier: Trees,
  changed: Course?,
  edited: PageId,
  removed: TreeKey?,
  added: TreeKey?,
) -> Bool {
  every course: Course {
    every root: PageId {
      every key: TreeKey {
        @lines(course, root, key)
          == earlier.lines(course, root, key)
            + if changed == course and root == edited {
              Int(added == key) - Int(removed == key)
            } else {
              0
            }
      }
    }
  }
}

spec fn CourseTrees.are_in(self, trees: Trees) -> Bool {
  trees.is_sound() and trees.anchors is some(roots) and self == CourseTrees.at(roots)
}

proof fn lines_add_up(
  now: Trees,
  was: Trees,
  changed: Course?,
  edited: PageId,
  removed: TreeKey?,
  added: TreeKey?,
) {
  require now.has_lines_of(was, changed, edited, removed, added)
  claim now.has_courses_of(was, changed, removed, added)

  prove every course: Course {
    every key: TreeKey {
      now.course_copies(course, key)
        == was.course_copies(course, key)
          + if changed == course { Int(added == key) - Int(removed == key) } else { 0 }
    }
  } by {
    spec gained = if changed == course { Int(added == key) - Int(removed == key) } else { 0 }
    one_term_changes(now, was, course, key, edited, gained, 1 << 32)
  }
}

proof fn one_term_changes(
  now: Trees,
  was: Trees,
  course: Course,
  key: TreeKey,
  edited: PageId,
  gained: Int,
  end: Int,
) {
  require 0 <= end <= 1 << 32
  require every root: PageId {
    now.lines(course, root, key)
      == was.lines(course, root, key) + if root == edited { gained } else { 0 }
  }

  claim now.lines_below(course, key, end)
    == was.lines_below(course, key, end) + if edited < end { gained } else { 0 }
  decreases end

  if end > 0 {
    one_term_changes(now, was, course, key, edited, gained, end - 1)
  }
}

// Says whether only the tree with this root can have other keys than it had.
spec fn Trees.is_edit_of(self, earlier: Trees, root: PageId) -> Bool {
  earlier.is_sound()
    and identical(self, Trees { ..earlier, forest: @forest })
    and @forest.has_sound_trees_of(earlier.forest, root)
}

proof fn the_directory_stays_sound(now: Trees, was: Trees, edited: PageId) {
  require now.is_edit_of(was, edited),
    if was.anchors is some((_, directory)) { edited != directory }
  claim now.is_sound()

  prove every course: Course {
    every root: PageId { now.entries(course, root) == was.entries(course, root) }
  }
}

proof fn the_listings_stay(now: Trees, was: Trees, edited: PageId) {
  require now.is_edit_of(was, edited), not was.can_be_listing(edited)
  require if was.anchors is some((_, directory)) { edited != directory }
  claim now.is_sound() and now.has_courses_of(was, none, none, none)

  the_directory_stays_sound(now, was, edited)
  lines_add_up(now, was, none, 0, none, none)
}

proof fn one_listing_changes(
  now: Trees,
  was: Trees,
  course: Course,
  root: PageId,
  removed: TreeKey?,
  added: TreeKey?,
) {
  require now.is_edit_of(was, root), was.entries(course, root) > 0
  require now.forest.has_keys_of(was.forest, root, removed, added)
  claim now.is_sound() and now.has_courses_of(was, course, removed, added)

  the_directory_stays_sound(now, was, root)
  lines_add_up(now, was, course, root, removed, added)
}

// Says whether an empty listing and its entry in the directory are all that these trees have more.
spec fn Trees.adds_listing_to(self, fewer: Trees, course: Course, root: PageId) -> Bool {
  identical(self, Trees { ..fewer, forest: @forest })
    and @forest.is_sound()
    and fewer.forest.is_sound()
    and not fewer.forest.has_root(root)
    and every id: PageId {
      @forest.has_root(id) == (fewer.forest.has_root(id) or id == root)
    }
    and @anchors is some((_, directory))
    and @forest.has_keys_of(fewer.forest, directory, none, directory_key(course, root))
}

proof fn an_empty_listing_changes_nothing(more: Trees, fewer: Trees, course: Course, root: PageId) {
  require more.adds_listing_to(fewer, course, root), more.is_sound() or fewer.is_sound()
  claim more.is_sound() and fewer.is_sound() and more.has_courses_of(fewer, none, none, none)

  only_a_root_has_keys(fewer.forest, root)
  prove every other: Course {
    every id: PageId {
      more.entries(other, id) == fewer.entries(other, id) + Int(other == course and id == root)
    }
  }

  prove more.entries(course, root) > 0 and more.can_be_listing(root)
  prove more.is_sound() and fewer.is_sound()
  lines_add_up(more, fewer, none, 0, none, none)
}

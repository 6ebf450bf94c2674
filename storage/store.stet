// Pages that change by actions. An action is any number of edits, saved as one record in the log,
// so a recovery replays all of it or none.

import ../drive { Drive, DriveFailed }
import ./action_log { ActionLog, Recovered }
import ./damage { Damage }
import ./draft { Draft }
import ./edits { Edit, action_bytes, for_each_edit }
import ./key { Ruler }
import ./model { Model }
import ./page { Anchors, PageId, PageSize }
import ./records { is_record_of }
import ./pager { CacheSize, Pager }

pub data Options {
  // This only matters on a blank drive, since a drive keeps the size that it began with.
  page_size: PageSize = 4096,

  // How many pages may be in memory.
  cache_pages: CacheSize = 1024,

  // Once the log has this many bytes of actions, the next change starts with a checkpoint.
  log_limit: Size = 4 << 20,
}

// What was found in the log when the drive was opened.
pub data Recovery { actions_replayed: Size, torn_bytes_dropped: Size }

// What's in memory may no longer match the drive, because a change failed partway, the power was
// cut, or the drive was opened again.
pub data MustReopen {}

MustReopen is Shown {
  fn text(self) -> Text { "the rankings have to be opened again" }
}

pub type Store {
  pub readonly pager: Pager,
  pub readonly anchors: Anchors?,
  pub readonly recovery: Recovery,
  pub rulers: [Ruler; 2] = [Ruler {}; 2],
  log: ActionLog,
  log_limit: Size,
  session: Int,
  action: Draft = Draft.of([]),  // This has the edits of the action that's under way.
  is_unfinished: Bool = false,   // This stays true if an action or a checkpoint fails.
  pub readonly model: Model,
  performed: ProofOnly<List<Edit>> = proof_only([]),
}
  // The action has every edit that has been performed since the last one was saved, and no other.
  claim @action.body() == action_bytes(@performed)
  claim @is_unfinished or @performed == []

// Recovers the state after the last whole action. It's safe for the power to fail meanwhile, since
// replaying only writes to spare pages.
pub fn Store.open(options: Options) -> Store {
  claim if succeeds {
    last ActionLog.recover returned recovered and recovered.table == result.pager.saved
  }

  session = Drive.start_session()
  found = ActionLog.recover(options.page_size, session)
  var pager = Pager.new(found.table, options.cache_pages), model = Model.new()
  var anchors = found.anchors
  actions_replayed = replay(found, edit pager, edit anchors, edit model)
  recovery = Recovery { actions_replayed, torn_bytes_dropped: found.records.torn_size }
  Store { pager, anchors, recovery, log: found.log, log_limit: options.log_limit, session, model }
}

// Returns how many actions there were. Edits wait in a queue, so that their leaves are read
// together.
fn replay(found: Recovered, edit pager: Pager, edit anchors: Anchors?, edit model: Model) -> Size {
  var actions = 0, queue = List<Edit>(), leaves = List<PageId>()
  found.for_each_action(action => {
    actions += 1
    for_each_edit(action, logged => {
      if logged is :anchor(roots) { anchors = roots }
      if logged.likely_leaf() is some(id) and leaves.last() != id {
        if leaves.size == pager.read_ahead_limit() {
          drain(edit queue, edit leaves, edit pager, edit model)
        }

        leaves.push(id)
      }

      queue.push(logged)
    })
  })

  drain(edit queue, edit leaves, edit pager, edit model)
  actions
}

fn drain(edit queue: List<Edit>, edit leaves: List<PageId>, edit pager: Pager, edit model: Model) {
  for id in leaves { pager.read_ahead(id) }
  for logged in queue { logged.apply(edit pager, edit model) }
  queue.clear()
  leaves.clear()
}

// Call this before reading pages, outside an action.
pub fn Store.check_usable(self) {
  if @is_unfinished or not Drive.is_in_session(@session) { fail MustReopen {} }
}

// Finds the damage that reading each page wouldn't: to the log, to the checkpoint's pages that a
// recovery would start from, and to the copies that the cache hides.
pub fn Store.check_drive(self) {
  @check_usable()
  @log.reread().check_drive()
  @pager.check_behind_cache()
}

// Only read the result. Changes go through `perform`.
pub inline fn Store.page(edit self, id: PageId) -> edit [u8] fails Damage | DriveFailed {
  edit page = @pager.page(id)
  @model.see(id, page)
  page
}

pub fn Store.read_ahead(edit self, id: PageId) { @pager.read_ahead(id) }

// Runs `work`, and saves all the edits that it performs as one action.
pub fn Store.act<E>(edit self, work: fn(edit Store) fails E) {
  claim Store.commit.calls.size <= 1
  claim if succeeds { Store.commit returned _ and @performed == [] }
  claim succeeds == (ActionLog.append returned _)
  claim ActionLog.append.calls.size <= 1

  @check_usable()

  // This comes first, so that a failed checkpoint can't make a saved action look like a failure.
  if @log.size() >= max(@log_limit, 1) or not @log.takes_actions() { @checkpoint() }

  @is_unfinished = true
  work(edit self)
  @commit()
}

fn Store.commit(edit self) {
  claim before Drive.write(_, offset, bytes) {
    (old @log.origin) is :begun_here(salt)
      and is_record_of(bytes, offset, salt, action_bytes(old @performed))
  }

  claim if succeeds {
    ActionLog.append returned _ and @performed == [] and not @is_unfinished
  }

  claim ActionLog.append.calls.size <= 1
  claim if fails {
    @is_unfinished == old @is_unfinished and not ActionLog.append returned _
  }

  @log.append(edit @action)
  @action.clear()
  (@performed, @is_unfinished) = (proof_only([]), false)
}

// This saves a large action from being moved as it grows.
pub fn Store.reserve_action(edit self, bytes: Size) { @action.reserve(bytes) }

pub inline fn Store.perform(edit self, change: Edit) {
  require @is_unfinished
  claim @performed == old @performed + [change]
  claim if succeeds { Edit.apply(change, _, _) returned _ }
  claim if succeeds {
    @model.follows(old @model, change, change.fresh_page(old @pager))
  }

  claim Edit.apply.calls.size <= 1

  change.encode(edit @action)
  @performed = proof_only(@performed + [change])
  change.apply(edit @pager, edit @model)
}

// Records the anchors, as part of the action that's under way.
pub fn Store.anchor(edit self, roots: Anchors) {
  claim if succeeds { @anchors == roots and @model.has_only_read_since(old @model) }
  claim @performed == old @performed + [:anchor(roots)]

  @perform(:anchor(roots))
  @anchors = roots
}

// Saves the pages as they are, which leaves nothing to replay.
pub fn Store.checkpoint(edit self) {
  claim @anchors == old @anchors

  @act_unlogged((edit _, edit _) => {})
}

// Lets `work` change pages and anchors directly, and saves them by a checkpoint. That's all or
// nothing too, and is cheaper than logging if the work fills whole pages.
pub fn Store.act_unlogged<E>(edit self, work: fn(edit Pager, edit Anchors?) fails E) {
  @check_usable()
  @is_unfinished = true
  work(edit @pager, edit @anchors)
  @save_pages()
  @is_unfinished = false
}

fn Store.save_pages(edit self) {
  // The pager only lets go of the old copies once the table that replaces them is durable.
  claim before Pager.mark_saved(_, table) {
    last ActionLog.restart(_, logged, _, _) returned _ and logged == table
  }

  claim if succeeds { ActionLog.restart(_, @pager.saved, @anchors, _) returned _ }

  table = @pager.flush()
  spec durable = table
  @log.restart(table, @anchors, @session)
  @pager.mark_saved(proof_only(durable))
}

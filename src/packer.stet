// Packs a trace's visits into segments, as they're read from lines of either format.
import ./pieces { Piece }
import ./record { FieldId, Record }
import ./segment { Action, Actions, Segment, ThreadId }
import ./sources

// A segment ends when it has this many of either.
pub data SegmentLimits { steps: Size = 1 << 18, actions: Size = sources.max_actions }
  where steps > 0 and 0 < actions <= sources.max_actions

pub data Packed { segments: List<Segment>, thread_ids: Map<Text, ThreadId> }

pub type Packer {
  declared: read Record,
  limits: SegmentLimits,
  thread_ids: Map<Text, ThreadId> = Map(),
  segments: List<Segment> = [],
  // The segment that's being filled.
  actions: Actions = Actions(),
  step_instances: List<u32> = [],
  step_actions: List<u32> = [],
  // The action that was begun last.
  action_fields: List<u32> = [],
  action_pieces: List<Piece> = [],
}

pub fn Packer.new(declared: Record, limits: SegmentLimits) -> Packer { Packer { declared, limits } }

pub inline fn Packer.id_of_thread(edit self, name: Str) -> ThreadId {
  next_thread = @thread_ids.size
  @thread_ids.get_or_insert(name, next_thread)
}

pub inline fn Packer.begin_action(edit self) {
  @action_fields.clear()
  @action_pieces.clear()
}

// An action has no pieces until one of its accesses touches less than a whole field.
pub fn Packer.add_access(edit self, field: FieldId, piece: Piece) {
  fields = @declared.fields
  if not @action_pieces.is_empty() or piece != pieces.whole(fields[field]) {
    for earlier in @action_fields[@action_pieces.size..] {
      @action_pieces.push(pieces.whole(fields[earlier]))
    }

    @action_pieces.push(piece)
  }

  @action_fields.push(u32(field))
}

// The same for all of a field's bytes, but quicker.
pub inline fn Packer.add_whole_access(edit self, field: FieldId) {
  if @action_pieces.is_empty() { return @action_fields.push(u32(field)) }
  @add_access(field, pieces.whole(@declared.fields[field]))
}

// Returns the action's number, which only holds until its segment ends.
pub inline fn Packer.end_action(edit self, thread: ThreadId, is_write: Bool) -> u32 {
  @actions.add(Action { thread, is_write, fields: @action_fields, pieces: @action_pieces })
}

pub inline fn Packer.add_step(edit self, instance: u32, action: u32) {
  @step_instances.push(instance)
  @step_actions.push(action)
}

// Takes no more steps than there's room for.
pub inline fn Packer.add_steps(edit self, instances: [u32], actions: [u32]) {
  @step_instances.extend(instances)
  @step_actions.extend(actions)
}

pub inline fn Packer.room_for_steps(self) -> Int { @limits.steps - @step_actions.size }

pub inline fn Packer.segment_count(self) -> Size { @segments.size }

// It's left to the reader to end a full segment, since it has to forget its actions' numbers then.
pub inline fn Packer.is_full(self) -> Bool {
  @step_actions.size >= @limits.steps or @actions.count() >= @limits.actions
}

pub fn Packer.end_segment(edit self) {
  if @step_actions.is_empty() { return }
  @segments.push(Segment(replace(edit @actions, Actions()), @step_instances, @step_actions))
  @step_instances.clear()
  @step_actions.clear()
}

pub fn Packer.finish(take self) -> Packed {
  @end_segment()
  Packed { segments: take @segments, thread_ids: take @thread_ids }
}

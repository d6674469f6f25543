// Records on the board what becomes of a command: an answer, a timeout or an exit.
part of board

// Takes a controller's answer to its command, which is where that switch now stands.
pub fn Board.record_answer(edit self, controller: ControllerId, position: Position) {
  require controller < @contacts.size
  claim (old @contacts)[controller].unanswered() is some(command)
    and @tracked == (old @tracked).with_item_at(command.switch, state_at(position))
  claim @contacts == (old @contacts).with_item_at(controller, :idle)
  claim (old @contacts)[controller].unanswered() is some(command) and every id: SwitchId {
    @stuck.has(id) == ((old @stuck).has(id) or (id == command.switch and position != command.to))
  }

  command = @contacts[controller].unanswered() else panic("an answer follows a command")
  spec worst = if_nobody_answers(@grid, @tracked, @contacts)
  proof opening_overloads_nothing(
    @grid,
    @tripped,
    @tracked,
    @tracked.with_item_at(command.switch, state_at(position)),
  )
  @tracked[command.switch] = state_at(position)
  @contacts[controller] = :idle
  if position != command.to { @stuck.add(command.switch) }
  proof opening_joins_nothing(@grid, worst, if_nobody_answers(@grid, @tracked, @contacts))
}

pub fn Board.record_timeout(edit self, controller: ControllerId) {
  require controller < @contacts.size
  claim @tracked == old @tracked
  claim (old @contacts)[controller] is :awaited(command)
    and @contacts == (old @contacts).with_item_at(controller, :silent(command))

  :awaited(command) = @contacts[controller] else panic("a timeout follows a command")
  @contacts[controller] = :silent(command)
}

// If the controller had answered everything, its switches stay where it reported them.
pub fn Board.record_exit(edit self, controller: ControllerId) {
  require controller < @contacts.size
  claim @tracked == old @tracked
  claim @contacts == (old @contacts).with_item_at(
    controller,
    if (old @contacts)[controller] is :idle | :exited { :exited } else { :lost },
  )

  @contacts[controller] = if @contacts[controller] is :idle | :exited { :exited } else { :lost }
}

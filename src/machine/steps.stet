// What each kind of step does.
part of machine

fn Machine.perform(edit self, standard: Standard, place: Place) {
  require @status is :ready

  // A step that has a doubt is begun again, so it mustn't have done anything.
  claim if fails { self == Machine { ..old self, at: place } }
  claim if succeeds and standard.step(place).action is :throw(expression) {
    has_thrown(old self, (old @variables).value(expression), self)
  }

  // These leave what an error will need: a `Try` its `Catch` steps, and a `Run` its variables.
  claim if standard.step(place).action is :guard(body, handlers) {
    succeeds
      and has_entered(old self, :guard(handlers), body, self)
      and @variables == old @variables
  }

  claim if succeeds and standard.step(place).action is :run(id, _, target) {
    has_entered(
      old self,
      :caller(Caller { place, variables: old @variables.own, target }),
      standard.algorithms[id].body,
      self,
    )
  }

  // A `Queue` step adds one job, and no other step adds any.
  claim if succeeds {
    match standard.step(place).action {
      :queue_task(source, body) => has_queued(old self, (old self).source(source), body, self)
      :queue_microtask(body) => has_queued(old self, none, body, self)
      else => loses_no_job(old self, self)
    }
  }

  @at = place
  match standard.step(place).action {
    :note | :nothing => {}
    :assign(target, expression) => @store(target, @variables.value(expression))
    :append(item, list) => @variables.append(item, list)
    :call(callback, arguments, target) => {
      call = Call { callback: @variables.string(callback), arguments: @variables.values(arguments) }
      @status = :calling(call, target)
    }
    :run(id, arguments, target) => {
      algorithm = standard.algorithms[id]
      fresh = first_variables(algorithm, @variables.values(arguments))
      @frames.push(:caller(Caller {
        place,
        variables: replace(edit @variables.own, fresh),
        target,
      }))

      @enter(algorithm.body)
      @at = Place { block: algorithm.body, index: 0 }
    }
    :exit(expression) => @exit(@variables.value(expression))
    :throw(expression) => @throw_or_doubt(@variables.value(expression))
    :branch(condition, body, otherwise) => {
      if @variables.holds(condition) { return @enter(body) }
      if otherwise is some(clause) { @enter(clause) }
    }
    :guard(body, handlers) => {
      @frames.push(:guard(handlers))
      @enter(body)
    }
    :clause(body) => @enter(body)
    :repeat(condition, body) => if @variables.holds(condition) {
      @frames.push(:repeat(place))
      @enter(body)
    }
    :for_each(list, iteration) => @frames.push(:for_each(place, iteration, @variables.list(list)))
    :break_loop => @frames.truncate(@innermost_loop())
    :continue_loop => @frames.truncate(@innermost_loop() + 1)
    :optionally(body) => @status = :choosing(:optional(body))
    :one_of(body) => @status = :choosing(:one_of(standard.places(body)))
    :any_order(body) => @frames.push(:unordered(place, standard.places(body)))
    :queue_task(source, body) => @queues.add_task(@source(source), Job(place, body, @variables.own))
    :queue_microtask(body) => @queues.add_microtask(Job(place, body, @variables.own))
    :checkpoint => if @running is not :microtask { @hold_checkpoint() }
  }
}

fn first_variables(algorithm: Algorithm, arguments: [Value]) -> Slots {
  require arguments.size == algorithm.parameter_count

  Slots { values: List.filled_by(algorithm.variable_count, slot => copy arguments.get(slot)) }
}

fn Machine.enter(edit self, block: BlockId) { @frames.push(:steps_from(Place { block, index: 0 })) }

// Schedules one of a group's steps ahead of the others, and returns it.
fn Machine.run_next(edit self, take left: List<Place>, index: Size) -> Place {
  next = left.remove(index)
  if not left.is_empty() { @frames.push(:unordered(@at, left)) }
  @frames.push(:step(next))
  next
}

// Starts a loop's body on one of the items that are left, and returns that item.
fn Machine.iterate(edit self, iteration: Iteration, take left: List<Value>, index: Size) -> Value {
  item = left.remove(index)
  @frames.push(:for_each(@at, iteration, left))
  @store(iteration.item, item)
  @enter(iteration.body)
  item
}

fn Machine.innermost_loop(self) -> Size {
  @frames.find_last_where(frame => frame is :repeat(_) | :for_each(_, _, _))
    else panic("the parser allows `Break` and `Continue` only in a loop")
}

fn Machine.store(edit self, target: Variable?, take value: Value) {
  if target is some(variable) { @variables.store(variable, value) }
}

// Leaves the innermost algorithm, or the queued steps.
fn Machine.exit(edit self, take value: Value) {
  while @frames.pop() is some(frame) {
    if frame is :caller(caller) { return @return_to(caller, value) }
  }

  @end(:returned(value))
}

fn Machine.return_to(edit self, take caller: Caller, take value: Value) {
  @at = caller.place
  @variables.own = caller.variables
  @store(caller.target, value)
}

// A block is about to start, with `below` between it and the work that was left before.
spec fn has_entered(before: Machine, below: Frame, block: BlockId, after: Machine) -> Bool {
  after.frames == before.frames + [below, :steps_from(Place { block, index: 0 })]
}

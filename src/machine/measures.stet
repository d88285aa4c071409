// Measures a machine, so that the search can be charged for the states that it copies and stores.
part of machine

// Measures roughly how much memory a copy of the machine takes.
pub fn Machine.part_count(self) -> Size {
  others = @queues.part_count() + (@waiting?.part_count() else 0)
  @status.part_count() + others + @variables.part_count() + @frames.sum(frame => frame.part_count())
}

pub fn Status.part_count(self) -> Size {
  match self {
    :choosing(:item_order(iteration, items)) => {
      iteration.item.part_count() + items.sum(item => item.part_count())
    }
    :choosing(:guess(options)) => options.sum(option => option.part_count())
    :choosing(freedom) => freedom.option_count()
    :calling(call, _) => call.part_count()
    :announcing(notice) => notice.value().part_count()
    :ready | :finished | :mistaken(_) => 0
  }
}

fn Checkpoint.part_count(self) -> Size {
  1 + @variables.part_count() + @frames.sum(frame => frame.part_count())
}

fn Frame.part_count(self) -> Size {
  match self {
    :step(_) | :steps_from(_) | :repeat(_) | :throw(_) => 1
    :for_each(_, iteration, left) =>
      1 + iteration.item.part_count() + left.sum(item => item.part_count())
    :unordered(_, left) => 1 + left.size
    :guard(handlers) => handlers.sum(handler => handler.part_count())
    :caller(caller) => 1 + caller.variables.part_count() + (caller.target?.part_count() else 0)
  }
}

// The terms of the proof that a serial means one request, whatever is left over from earlier lives.
part of simulation

// Whether no node with this identifier will ever give the serial to a new request.
spec fn is_spent(running: Map<Id, Process>, lives: Int, id: Id, serial: Serial) -> Bool {
  serial.life <= lives
    and if running.get(id) is some(process) and process.life == serial.life {
      serial.count <= process.node.outbox.count
    }
}

// The node and the serial of the request that this carries, replies to or times.
spec fn Scheduled.request(self) -> (Id, Serial)? {
  match @occurrence {
    :delivery(from, :request(serial, _)) => (from, serial)
    :delivery(_, :reply(serial, _)) | :alarm(_, :reply_due(serial)) => (@node, serial)
    else => none
  }
}

spec fn Scheduled.is_alarm_for(self, id: Id, serial: Serial) -> Bool {
  @node == id and @occurrence is :alarm(_, :reply_due(due)) and due == serial
}

spec fn alarm_count(agenda: [Scheduled], id: Id, serial: Serial) -> Int {
  agenda.count(each => each.is_alarm_for(id, serial))
}

spec fn Simulation.may_schedule(self, new: Scheduled) -> Bool {
  if new.request() is some((id, serial)) {
    is_spent(@running, @lives, id, serial)
      and if new.is_alarm_for(id, serial) { alarm_count(@agenda.items(), id, serial) == 0 }
  }
}

spec fn Simulation.may_carry_out(self, id: Id, action: Action) -> Bool {
  Truth { latest: @tickets }.allows_action(action) and match action {
    :send(_, :request(serial, _)) => is_spent(@running, @lives, id, serial)
    :send(to, :reply(serial, _)) => is_spent(@running, @lives, to, serial)
    :set_timer(after, :reply_due(serial)) =>
      after == resend_after and is_spent(@running, @lives, id, serial)
    :set_timer(after, _) => after >= 0s
    :note(_, _) | :took(_) => true
  }
}

spec fn Simulation.may_deliver(self, id: Id, event: Event) -> Bool {
  Truth { latest: @tickets }.allows_event(event) and match event {
    :message(from, :request(serial, _)) => is_spent(@running, @lives, from, serial)
    :timer(:reply_due(serial)) => alarm_count(@agenda.items(), id, serial) == 0
    else => true
  }
}

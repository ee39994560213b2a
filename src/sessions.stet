// Which connection has each extension. One that an administrator has disconnected takes a moment
// to notice, and by then its extension may have another.
import shared_state { Table, Visitor }
import ./names { Phone }

// One connection's time as a phone.
pub data Session { phone: Phone, serial: Int }

pub type Sessions {
  pub readonly serials: Table<Phone, Int> = Table(),
  pub readonly next_serial: Int = 0,
}
  claim every session: Session {
    if @is_current(session) { session.serial < @next_serial }
  }

  // A session that has ended never becomes current again.
  claim every method {
    every session: Session {
      if (old self).has_ended(session) { @has_ended(session) }
    }
  }

pub fn Sessions.empty() -> Sessions { Sessions {} }

pub fn Sessions.visit_tables(edit self, edit visitor: Visitor) { @serials.visit(edit visitor) }

pub fn Sessions.is_current(self, session: Session) -> Bool {
  @serials.get(session.phone) == session.serial
}

pub spec fn Sessions.has_ended(self, session: Session) -> Bool {
  session.serial < @next_serial and not @is_current(session)
}

pub fn Sessions.begin(edit self, phone: Phone) -> Session {
  // **One connection.** The session is new, and is its phone's only one.
  claim result.phone == phone and not (old self).is_current(result)
  claim every session: Session {
    @is_current(session)
      == if session.phone == phone { session == result } else { (old self).is_current(session) }
  }

  session = Session { phone, serial: @next_serial }
  @serials.put(phone, session.serial)
  @next_serial += 1
  session
}

pub fn Sessions.end(edit self, phone: Phone) {
  claim every other: Phone {
    @serials.get(other) == if other == phone { none } else { (old @serials).get(other) }
  }

  @serials.remove(phone)
}

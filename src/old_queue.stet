// The older queue, legacy/callqueue.py, which old_queue.py connects to these declarations.
import glue { LibraryError }
import ./campaign { Contact, ContactIndex, Outcome, Volunteer }

pub foreign type OldQueue

pub port Legacy {
  OldQueue.open(contacts: [Contact]) -> OldQueue fails LibraryError

  // Returns the records that haven't been merged away, in the file's order.
  OldQueue.contacts(self) readonly -> List<Contact> fails LibraryError

  // Says who it would ring, without starting the call.
  OldQueue.choose(self, volunteer: Volunteer, now: Moment) readonly -> ContactIndex?
    fails LibraryError

  OldQueue.start_call(edit self, volunteer: Str, contact: ContactIndex, now: Moment)
    fails LibraryError

  OldQueue.report(edit self, volunteer: Str, outcome: Outcome, now: Moment) fails LibraryError
  OldQueue.stop_calling(edit self, contact: ContactIndex) fails LibraryError
  OldQueue.merge(edit self, kept: ContactIndex, dropped: ContactIndex) fails LibraryError
}

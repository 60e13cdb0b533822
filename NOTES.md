# Notes

## Open questions for the owner
1. **Are a request's "contacts" only those that it introduced?** We assume so. Someone who merely
   confirmed a request that proved fraudulent stays on the list, with a caution beside their name,
   until a clerk or a controller retires them. The other changes that they confirmed stand.
2. **Should a second person approve each new contact?** For now, one clerk's word on where a contact
   came from is enough. The caller and the controller are cautioned if the contact is new.
3. **Should a new supplier's first account be confirmed too?** It isn't a change, so we assume that
   it was checked when the supplier was taken on.

## Rules that must always hold
1. A contact that a request introduced can never confirm it, even through a chain of other contacts.
2. A confirmation only counts while its contact is trusted. A contact is trusted if their chain of
   introductions begins at an independent source, or at a request that is released.
3. Entering, confirming and releasing a change take three different people, even if roles change.
4. Marking a request fraudulent puts every change that relied on its contacts back on hold, and then
   every change that relied on theirs. It touches no other change, and it can't be undone.
5. A supplier is on hold for as long as any of its requests is open.
6. A supplier's account is its first one, or else that of a released change.
7. Nobody can rewrite or remove a request, a contact's number, or who introduced them.
8. Nobody acts in another person's name, or outside their role.
9. Every change to a supplier is in its history, and the history is never rewritten.
10. Only controllers and auditors see a whole account number. Visitors see nothing.

| Role | May |
|-|-|
| Clerk | Add and rename suppliers, add and retire contacts, enter requests, record calls, write notes |
| Controller | Release a change, send it back, close it or mark it fraudulent, retire contacts, write notes |
| Auditor | Only read |
| Admin | Invite people, give roles and disable accounts. Admins can read the register, but not change it |

## Other rules
- Nobody joins without an invitation.

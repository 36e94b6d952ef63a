# Notes

## Rules that must always hold
1. Following synonyms always ends at an accepted name, on any date, in whatever order the history was entered.
2. A name never has two holotypes, even when curators act at once, and it keeps its own after becoming a synonym.
3. A citation's `then` comes from only the records that were in force on its date, holotypes included.
4. Once I've been told what a past citation meant, nothing changes that answer, not even a new version of the program. For a name or specimen that was already on record, a batch doesn't change today's `then` or any `now` either, except to turn a null in `now`'s `holotypes` into the holotype that it records.
5. Each of a citation's holotypes belongs to the name in the same place in its chain, and never to its senior or its synonym. `now` shows it just when the name has one.
6. No record that was acknowledged is ever edited or lost.
7. A batch is saved whole or not at all, even in a crash or a race, and nobody ever sees part of one.
8. A request to change the catalog that has `dry_run` true, in its query or its body, never changes it.
9. Only assistants and above identify specimens, and only curators and above rule on names.
10. There's always an admin, even when two lower each other at once.
11. If backing up and restoring both report success, I have exactly what I had at that backup. One that fails leaves the live data and every backup as they were. A backup never overwrites another, and a restore keeps the data that it replaces.
12. Data from every earlier build opens. Once this build has started on a folder, one from before `with_holotypes` refuses to, and leaves it usable.

## Other rules
- When identifications disagree, it doesn't matter who made them, so an assistant's can replace a curator's.
- A name is on record from the earliest date of any record that mentions it, which is its `since`, and a specimen from its earliest identification. Citing one that has never been mentioned gets 404, though a batch may give that citation an answer later.
- A name is two or three words of unaccented letters and hyphens, in up to 200 characters. A specimen's number is up to 100 printable ASCII characters, with a letter or a digit among them. Case and extra spaces are ignored in both, except that a record's name is checked for an author first. A note has up to 1,000 characters.
- A name has no author or year, so two homonyms count as one name.
- A name may give way to one that is itself a synonym. A name that's already a synonym needs its ruling reversed before it takes another.
- In the earlier history, a synonym is tried against each later form of its senior's chain. If that takes over a second, which needs hundreds of thousands of links in all, it gets 422 and isn't saved. A batch follows only its own links, and has 20 seconds for all of them, while other writers wait.
- A holotype's specimen needn't be identified as that name, may define several names, and is cited by its identification like any other.
- There are no lectotypes or neotypes, so nothing replaces a holotype that was entered by mistake.
- The records that can make a `then` show a late holotype are the specimen's standing identification, and the ruling in force on each name in the chain, even a reversal. A holotype that was saved by a build from before `with_holotypes` is never late.
- A citation whose `with_holotypes` is null gets 400.
- A cited name's `now` starts again from that name, and not from what it meant then.
- A date means the end of that day in UTC, and records of one day apply in the order that they were entered. A date after today is refused, in a record or a citation. But a closed day can still be cited if the clock is set back to before it, so that its answers stand.
- In a live catalog, a day is closed once there's a record for a later day, once the catalog has gone live on a later day, or once it or a later day has been cited after it ended. Outside a batch, a record for a closed day gets 409 `date_closed`. So if the clock is set back into one, those records are refused until it catches up. Only restoring a backup opens a day again.
- The clock is trusted. While it's ahead, a record, going live or any reader's citation can close days that haven't come. While it's behind, a record gets the wrong date if that day is still open.
- The first citation of a past day that's still open has to save that it's closed, so it gets 507 if the disk is full.
- A batch is judged in this order: a query, or a malformed body or record (400), its sender's role (403), `not_live`, and then each record in turn. So a malformed record is reported even if an earlier one would be refused. Within a record, `date_needed` comes first, then `already_on_record`, and then `future_date`.
- A dry run leaves its `Idempotency-Key` unused, so the real batch can have the same one. With a key that's already been used, it gets 409 `key_reused`.
- If the server's memory is half full, a batch's reply of over 2,000 bytes isn't kept, so a retry gets 409 `already_done` instead.
- A mistaken date in the earlier history or a batch can't be taken back, and a ruling that's dated too late shuts out that name's older ones. Restore a backup, or start again with an empty data folder.
- There's no quota on records, and a history is sent whole. So a runaway script can fill the server's memory, or make a specimen's history too large to read: 70,000 identifications with the longest notes get 507, though citations still work.
- Anyone who joins can read every note, and the names of those who made the records. Nothing checks whose a member's name is, and two may look alike, so give a role by the `id` that the person got on joining.
- A token lasts 30 days, and a member's 21st login ends the one that was used least recently. Logging out ends only the token that was sent.
- A record whose sender's role is lowered while its body is still arriving isn't saved. It gets 403. If the body took some seconds, it gets 503 instead, or 401 for a batch.
- A body's field that its route doesn't take gets 400 `unknown_field`. Joining, and logging in and out, ignore one. `unknown_name` always means a species name that isn't on record.
- A query on a route that refuses one gets 400 `bad_request`, before its body's fields are judged. A lone `?` isn't a query.
- Going live reads its body as JSON, whatever its content type. So a form, or an object that repeats a field, gets 400 `bad_request`.
- An admin who tries to change their own role gets 403 `outranked`. Accounts aren't deleted or renamed, and a member who is lowered keeps their tokens, and their name on the records that they made.
- Changing a password gets 403 `bad_password` if the old one is wrong, and 400 if joining would refuse the new one. Nobody can set another member's password, so one that's forgotten means a new account.

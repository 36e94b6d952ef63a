# Reviews

## 2027-01-06, at dcade2f
No bug was found in the server. There's one in README.md's steps for backing up.

### Bugs
1. **If `data` is a link, the backup steps copy nothing, and give no warning.**
   - Input: make `data` a symbolic link to a folder elsewhere, which the server accepts. Go live, identify ENT 1, stop, and run `cp -a data backup-2027-01-06`. Start, record a holotype, stop, and restore as README.md says.
   - Right answer: the holotype is gone, since "everything is then as it was at the backup".
   - What happened: every command succeeded, and the holotype was still there. The backup was only another link to the live folder, so deleting that folder lost every record. With a plain folder the steps work.

### For the owner to decide
Each of these was seen. README.md or NOTES.md allows it, but it could hurt a user.
1. **A citation can say for good that a name has no holotype, when it has one.** Identify ENT 1 as Apis mellifica in 1901, and go live. Send a batch with ENT 2 as mellifica in 1895, and as its holotype in 1905. Citing mellifica or ENT 1 with holotypes gives `[null]` then and now, even for today, while citing ENT 2 gives `["ENT 2"]` for the same chain. `POST /holotypes` can't mend it (409 `has_a_holotype`). The ticket says that null means none, and a reader can't tell the two apart. The batch ticket's own example has such a holotype, so it won't be rare. This is the open question in NOTES.md.
2. **`POST /go-live` with `{"dry_run":true}` goes live for good.** It gets 204, and the next old record gets 409 `date_closed`. An admin who knows that field from batches might try it.
3. **One use of a name shuts out its old rulings.** After an assistant identifies a specimen as Apis cerifera today, a batch with its synonymy of 1930 gets 409 `already_on_record`. A drawer's specimen that was labeled cerifera in 1920 then has that as its final accepted name for 1940.
4. **A data file that's cut short after a crash opens with records missing.** After 200 identifications and a kill, with state.1 cut to half, the server started with 90 of them. Its log said only that it had removed 246 bytes. After a clean stop, it refuses to start on such a file.
5. **A retry after 24 hours undoes a correction.** An identification that was sent again with its `Idempotency-Key` 26 hours later was saved again, and became the specimen's name now.
6. **A curator's dry run can hold up other writers.** A contrived batch of 2,000 rulings, which rules on two names 700 times each above a chain of 600, got 422 after 20 s. Another write waited 10 s.
7. **A stranger can take a name that looks like a member's,** such as "root" with Cyrillic o's. An admin who goes by the name could give them a role.

These gaps, which the owner has settled, are as described: "APIS MELLIFICA LINNAEUS" takes a holotype of its own, a citation while the clock is ten days ahead shuts out records once it's put right, and a history of 70,000 of the longest notes gets 507.

### What else was tried
- 50 random catalogs against a separate model, with 1,281 batches and their dry runs, and 66,800 citations with holotypes. Each was killed and restarted midway, and half began on the build from before `with_holotypes`. All agreed, and no final `then` changed.
- Odd dates, names, numbers, notes and JSON, malformed batches, and strangers and readers on each route that adds a record.
- Eight callers at once on a holotype, a loop and one idempotency key. Twelve kills during batches of 2,000, each with a retry.
- Each data file cut, changed or removed, the folder replaced while in use, two servers on one folder, and an older build on newer data.
- A million identifications in batches, which took 17 s, and 1.5 s to restart.
- README.md's examples, and its steps for taking back a stolen admin's account.

### What's called proved
- README.md said that an accepted record is proved to be saved as it was given. For a batch, that's proved only of the step that adds one record. A copy that moved each batch's dates back to 1900, dropped its notes and let a holotype count later mentions still passed `stet prove`. README.md now says that this is only tested.
- The proofs that answers stand need `knows_its_batches`. Every change is proved to keep it, but no claim says that a new catalog has it, as `new_catalog_is_sound` does for the other four such facts. It's plainly true of an empty catalog, so README.md keeps those rules.
- The proofs don't cover data that an older build saved. README.md now says so.

## 2027-01-06, second review, at 456df3a
This looked where the review above didn't. No bug was found in a catalog that only this build has run. There's one more in README.md's steps for backing up, and one that takes a spell on the previous build. The bug above is still open.

### Bugs
1. **After a second backup on one day, restoring brings back the first, with no warning.**
   - Input: go live, identify E1, stop, and run `cp -a data backup-2027-01-06`. Start, identify E2, stop, and run the same command, as one might before each of a day's batches. Start, identify E3, stop, and restore as README.md says.
   - Right answer: E1 and E2 are there, since "everything is then as it was at the backup". Or else the second backup is refused.
   - What happened: every command succeeded, the log had no warning, and E2 got 404. The second copy had gone to backup-2027-01-06/data, where the server doesn't look.
   - The steps for restoring don't bear repeating either. The third time, `mv data data.replaced` fails with "Directory not empty", the `cp` after it succeeds, and the server starts with nothing restored.
2. **Going back one build, and forward again, can change a final answer.**
   - Input: identify ENT 1 as Apis mellifica in 1901, go live, and cite mellifica for 1950 with holotypes. That gives `[null]` then, and is final. Run the build of 80134ec on that folder, as README.md allows until this build has saved a batch. Send it a batch that makes ENT 1 mellifica's holotype in 1905. Go back to this build, and cite again.
   - Right answer: `[null]` then. By rule 4 of NOTES.md nothing changes a past citation's answer, "not even a new version of the program".
   - What happened: `["ENT 1"]` then, also final. Both builds started without a warning about it.

### For the owner to decide
Each of these was seen. README.md, NOTES.md or a ticket allows it, or doesn't say, but it could hurt a user.
1. **`POST /batches?dry_run=true` saves the batch for good.** It gets the body that a dry run would, with 201, and the drawer then gets 409 `already_on_record`. A `dry_run` that's null, repeated or inside a record gets 400.
2. **A synonym that's refused "for want of a reversal" can't be mended by entering that reversal.** In the earlier history, make mellifica a synonym of mellifera in 1900. A later drawer shows that mellifera gave way to mellifica from 1880 to 1890. That synonym gets `synonym_loop`, and its reversal gets `not_a_synonym`, though the whole history has no loop. Once live, a specimen that was labeled mellifera in 1870 has that as its final name for 1885. README.md advises oldest first, but reads as if the refusal were only for now.
3. **A restore can change the answer for any day, and README.md warns only of "a later day".** After a backup, a batch identified ENT 2 as cerana in 1920, and its citation for 1940 was final. After the restore it got 404, and another batch then made it florea, also final.
4. **A slip in a holotype's number is accepted, and is permanent.** ENT 12, typed for ENT 21, became the holotype of Apis dorsata, though it was identified as Bombus pratorum and was already that name's holotype. ENT 21 then got 409 `has_a_holotype`.
5. **A subgenus makes another name, as an author can.** "Bombus (Pyrobombus) pratorum" gets 400. Without the brackets it's accepted, and takes a holotype apart from that of Bombus pratorum. "Apis cf mellifera" and "A mellifera" pass as names too. README.md warns only of authors.
6. **A stranger who joins can read every note at once,** with its author's name. That matters if notes will hold such things as a rare species' locality.

### What else was tried
These all behaved as they should.
- Data from four older builds (ea65fb8, 2dabd3c, a1b0adc and 80134ec), both during the import and live after a kill. Histories, citations, tokens and passwords were the same on this build. Each of those builds refused this one's data once it had a batch, and left it readable.
- A password change, a logout and a demotion while the member's holotype, batch, change of role or change of password was still arriving. Each was refused. Honest bodies that took up to 90 s were saved.
- Memory filled under `STET_MEMORY=128M`, and then a kill. It restarted, and citations, logins and demotions still worked. The batch that didn't fit got 500 `unsure`, and wasn't saved.
- Writes that failed at a limit on file size. Each batch got 507, and after a restart just the acknowledged ones were there.
- Eight readers making 6,000 citations during 90 batches, dry runs and refused batches. None saw a part of a batch, or one that wasn't saved.
- 2,083 specimen numbers made of slashes, dots, escapes and other marks. None gave another's history, and the 52 that a path can't hold were found by `?number=`.
- Repeated JSON fields, huge and deeply nested bodies, odd content types and idempotency keys, other spellings of an admin's own id, a time zone 14 hours ahead, and a first start with no admin. The log had neither the admin's token nor their password, and the data files are private.

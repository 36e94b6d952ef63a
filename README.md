# Specimen Name History

In a museum's insect collection, the name on a specimen can change as opinion does. This HTTP service keeps that history. Curators record each change, and a reader who meets a name or a specimen in an old publication can ask what it meant on that date, and what it's called now.

The history is called the **catalog**, and it has four kinds of record:
- An **identification** says that a specimen belongs to a named species.
- A **synonym** is a name that a curator has ruled to mean the same species as another, so it gives way to that name. A name that gives way to no other is **accepted**.
- A **reversal** makes a synonym an accepted name again. Synonyms and reversals are both called **rulings**.
- A **holotype** is the single specimen that defines a name.

Records are never edited, so a correction is a later record. A name or a specimen is **on record** once a record mentions it. A reader's question is called a **citation**.

## A first example
Build the server and start it. The example makes changes that can't be undone, so this gives it a throwaway folder for its data:

    stet build
    DATA=$(mktemp -d) ADMIN_NAME=root ADMIN_PASSWORD='a long password' tmp/main

In another terminal, log in as that admin. This needs curl 7.82 or later, and defines a `post` command that sends your token with each request:

    url=127.0.0.1:8080
    token=$(curl -s $url/login --json '{"name":"root","password":"a long password"}' | sed 's/.*"token":"\([^"]*\)".*/\1/')
    post() { curl -s $url$1 -H "Authorization: Bearer $token" --json "$2"; echo; }

A new catalog first takes the collection's **earlier history**. Record that the specimen ENT 44 was identified as Apis mellifica in 1901, and became that name's holotype. Then make the catalog **live**, which ends the earlier history and lets it answer citations:

    post /identifications '{"specimen":"ENT 44","name":"Apis mellifica","date":"1901-05-01"}'
    post /holotypes '{"name":"Apis mellifica","specimen":"ENT 44","date":"1901-05-01"}'
    post /go-live ''

Today a curator rules that Apis mellifica is a synonym of Apis mellifera. A reader then asks about a paper of 1950 that cites ENT 44:

    post /synonyms '{"name":"Apis mellifica","synonym_of":"Apis mellifera","note":"The older name."}'
    post /citations '{"specimen":"ENT 44","date":"1950-06-30"}'

Each record's reply is the date on which it takes effect. The citation prints:

    {"then":{"accepted_name":"Apis mellifica","chain":["Apis mellifica"]},"now":{"accepted_name":"Apis mellifera","chain":["Apis mellifica","Apis mellifera"]},"is_final":true}

So the specimen was Apis mellifica then, and is Apis mellifera now. To cite a name, send `name` in place of `specimen`.
- `chain` runs from the cited name, or the specimen's identification, through any synonyms to the accepted name.
- `then` is null if the name or specimen wasn't yet on record.
- `is_final` says that `then` will never change. It's true for any day that's over, in UTC. Such a day is **closed**, which means that it takes no more records that could change the answer.

To get the specimens that define those names too, add `with_holotypes`:

    post /citations '{"specimen":"ENT 44","date":"1950-06-30","with_holotypes":true}'

That prints:

    {"then":{"accepted_name":"Apis mellifica","chain":["Apis mellifica"],"holotypes":["ENT 44"]},"now":{"accepted_name":"Apis mellifera","chain":["Apis mellifica","Apis mellifera"],"holotypes":["ENT 44",null]},"is_final":true}

`holotypes` has the number of each name's own holotype, in the order of `chain`, or null if it has none. `now` always shows a name's holotype. In `then` it counts from its record's date, and **a null there can also mean that it was entered late,** as "Bringing in a drawer's old labels" explains.

## Setting up your own catalog
Start the server as in the example, with a password of your own and a lasting folder for its data. It reads these environment variables:

| Variable | Default | What it sets |
|-|-|-|
| `ADMIN_NAME`, `ADMIN_PASSWORD` | | The first admin's name and password |
| `DATA` | data | The folder that holds its data |
| `HOST`, `PORT` | 127.0.0.1, 8080 | Where it listens |
| `HOSTS` | | The names that it's called by, once it's deployed |

Everyone else joins as a reader, and an admin gives the assistants and curators their roles (see "Routes").

Next, enter the earlier history, in which each record needs a `date`. You can work drawer by drawer, within these rules:
- Identifications come in any order. The one with the latest date stands, and within a day the last one entered. A specimen's history is listed in that order, oldest first.
- A holotype comes in any order, but its name and specimen have to be on record by its date.
- Each name's own rulings come oldest first. One that's dated before that name's last ruling gets `date_closed`.
- A synonym gets `synonym_loop` if it would make a name give way to itself, on its own date or any later one, given the rulings entered so far.

**Enter related names' rulings oldest first. A past synonymy that would make a loop with a later ruling that's already entered can't be entered at all, even if it was reversed in time.** Suppose that Apis mellifera gave way to Apis mellifica from 1880 to 1890, and mellifica has given way to mellifera since 1900. Entered oldest first, all three rulings are accepted. But once the ruling of 1900 is in, the synonym of 1880 gets `synonym_loop`, and its reversal gets `not_a_synonym`. Citations for 1885 then leave that synonymy out. The only remedy is to restore an earlier backup, or to start again with an empty folder.

When the history is in, an admin makes the catalog live, which can't be undone. From then on, a record takes effect on the day that it's entered, unless it comes in a batch (below). If there's no earlier history, go live at once.

## Writing a name
Write just the genus, the species and any subspecies. The catalog knows a name only by its spelling, so a stray word makes another name, with rulings and a holotype of its own.

**Leave out the author,** who is the person that published the name. A record gets 400 if a name's third word has a capital, as in "Apis mellifica Linnaeus", unless the name has no lower-case letter at all. So write a subspecies in lower case. Citations and histories ignore case. These authors aren't caught:
- One in lower case, as in "Apis mellifica linnaeus".
- One in a name that's all capitals, as in "APIS MELLIFICA LINNAEUS".
- One that isn't the third word, as in "Apis Linnaeus" or "Apis mellifica-Linnaeus".
- One that was saved before this check was added.

**Leave out a subgenus, "cf." and "sp." too.** "Bombus (Pyrobombus) pratorum" and "Apis cf. mellifera" get 400. But a subgenus without its brackets, or "cf" or "sp" without its dot, makes another name, as an author can. So "Bombus Pyrobombus pratorum" and "Apis cf mellifera" are accepted, and have nothing to do with Bombus pratorum and Apis mellifera. "Apis sp" is taken for a species too.

## Bringing in a drawer's old labels
Once the catalog is live, a **batch** adds the history of specimens and names that it has never heard of. Its records may be for any day up to today, even one that's closed, and it's saved whole or not at all.

**A specimen's old labels, and a name's old rulings, can come only in the batch that first mentions it.** After that it's on record, and takes only today's records. That's so even of a name that's only used on a label, or that another gives way to. A batch can't be taken back, so send it first as a **dry run**, which saves nothing. Have a curator look over the reply's `new_names`, for misspellings and for names whose rulings are missing.

This goes on from the first example:

    records='[
      {"kind":"identification","specimen":"ENT 2","name":"Apis cerifera","date":"1920-01-01"},
      {"kind":"identification","specimen":"ENT 2","name":"Apis mellifica","date":"1895-01-01"},
      {"kind":"synonym","name":"Apis cerifera","synonym_of":"Apis mellifica","date":"1930-01-01"},
      {"kind":"holotype","name":"Apis cerifera","specimen":"ENT 2","date":"1920-01-01"},
      {"kind":"reversal","name":"Apis cerifera","date":"1970-01-01","note":"Distinct after all."}
    ]'
    post /batches '{"dry_run":true,"records":'"$records"'}'
    post /batches '{"records":'"$records"'}'
    post /citations '{"specimen":"ENT 2","date":"1940-01-01"}'

The dry run gets the reply that the batch would, with the status 200 in place of 201. Those print:

    {"records":5,"new_names":["Apis cerifera"],"new_specimens":["ENT 2"]}
    {"records":5,"new_names":["Apis cerifera"],"new_specimens":["ENT 2"]}
    {"then":{"accepted_name":"Apis mellifica","chain":["Apis cerifera","Apis mellifica"]},"now":{"accepted_name":"Apis cerifera","chain":["Apis cerifera"]},"is_final":true}

A batch has 1 to 2,000 records, in up to 1 MiB. Each has a `kind`, a `date` and the fields of that kind's own route. An assistant may send identifications, and any other kind needs a curator. **New** means not on record before this batch.
- An identification has to be of a new specimen, and a synonym or a reversal has to rule on a new name. Any other gets 409 `already_on_record`. The name that a specimen gets, or that a name gives way to, may be old or new.
- A holotype may be for any name that has none, and be any specimen. Both have to be on record by its date, or be mentioned by then earlier in the list.
- Otherwise the earlier history's rules apply, as if the records were entered in the list's order.

A refused batch gets its first refused record's status and error, with `record`, which is that one's position from 0.

A name's history shows `since`, the date from which it's on record. A name that was already on record keeps that date, even if the batch mentions it earlier. So citing Apis mellifica for 1896 still gives `then: null`, though it's now in ENT 2's chain for that year. In the histories, a batch's records are credited to its sender, and have `entered`, the day on which it was saved.

**A holotype that a batch gives to a name that was already on record is late, and that name's citations have null for it in `then`,** even for today, since a batch never changes a `then` that could already be given. A `then` shows it only if it follows an identification or a ruling from that batch or after it, such as that of the drawer's own specimen. `now` and `GET /names/:name` always have it.

## Routes
The roles are reader, assistant, curator and admin, and each includes those before it. Bodies are JSON, and errors look like `{"error":"synonym_loop","message":"…"}`.

| Route | Role | Body | What it does |
|-|-|-|-|
| `POST /join`, `POST /login` | anyone | `name`, `password` | Returns a bearer `token`. Everyone joins as a reader |
| `POST /logout` | reader | | Ends the token |
| `POST /password` | reader | `old_password`, `new_password` | Ends all of the member's tokens, and returns a new `token` |
| `POST /citations` | reader | `date`, `name` or `specimen`, and perhaps `with_holotypes` | Returns the accepted name then and now |
| `GET /names/:name` | reader | | Returns a name's holotype and rulings |
| `GET /specimens/:number` | reader | | Returns a specimen's identifications. Send a slash as %2F |
| `GET /specimens?number=` | reader | | The same, even for a number that a path can't hold, such as `A/../B` |
| `POST /identifications` | assistant | `specimen`, `name` | Says what species a specimen is |
| `POST /synonyms` | curator | `name`, `synonym_of` | Makes a name give way to another |
| `POST /reversals` | curator | `name` | Makes a synonym an accepted name again |
| `POST /holotypes` | curator | `name`, `specimen` | Records a name's holotype, for good |
| `POST /batches` | assistant or curator | `records`, and perhaps `dry_run` | Adds the history of new specimens and names |
| `POST /go-live` | admin | none, or `{}` | Ends the entry of earlier history |
| `GET /members?after=` | admin | | Lists members. Pass a page's `next` as `after` |
| `PUT /members/:id/role` | admin | `role` | Sets any other member's role, even an admin's |
| `GET /healthz` | anyone | | Says whether the server is ready |

The four routes that add a record also take a `date` and a `note`, and reply 201 with the record's date. To retry one or a batch safely, send an `Idempotency-Key` header, and retry within 24 hours. After that it's recorded again, and could override a later correction. NOTES.md has the smaller rules.

**Only a batch has a dry run, and it's asked for in the body.** The four routes that add a record, `POST /batches`, `POST /go-live` and changing a role get 400 for any query parameter, or any field that they don't take, and change nothing.

## Shutting someone out
If a member's password has leaked, they change it with `POST /password`, which ends all of their tokens. If the thief has changed it first, an admin makes that account a reader, and the member joins again under another name. Any admin can do that to another admin.

If a thief is the only admin left, whoever runs the server takes control back:
1. Stop the server. Start it where the thief can't reach it, or they could lower the new admin too, and give it **a name that no member has**:

       HOST=127.0.0.1 PORT=8081 ADMIN_NAME=rescue ADMIN_PASSWORD='another long password' tmp/main

   That adds an admin. With a name that's taken, it adds nobody and resets no password.
2. Log in as that admin, and go through every page of `GET /members`. With `PUT /members/:id/role`, make the stolen account a reader, and so too any that the thief gave a role. Give back the roles that they took away.
3. Stop the server, and start it as usual.

What the thief recorded stays, under the stolen name. Correct it with later records, or restore a backup, which is the only way to undo a holotype or going live.

## Backing up
Stop the server, with Ctrl-C or SIGTERM, and wait until it has exited. Then make a backup, and start it again:

    ./backup.sh save backup-2027-01-06

That makes a folder, and refuses a name that's taken, so give a day's second backup another. Keep a copy on another machine, and keep it private, since it has the passwords' hashes. To restore it, stop the server, run this, and start it again:

    ./backup.sh restore backup-2027-01-06

Each either does its whole job, or fails with a message and leaves the data and every backup as they were. Both need Linux, and the same user and `DATA` as the server, and both refuse while it's running.
- A restore keeps the data that it replaces, as `data.replaced-1`, `data.replaced-2` and so on. Restore one of those to undo it. If the power fails during a restore, run it again before you start the server.
- If `data` is a link, it stays one. The folder that it leads to is what's copied or replaced, and the replaced data is kept beside that. A restore has to rename that folder, so use one inside a disk, and not the disk's mount point.
- A restore refuses a backup that no longer matches its checksums. A copy that was made by hand has none, and is restored as it is. If such a copy has a `data` inside it, that's a later backup, so move that out to restore it.

After a restore, everything is as it was at the backup. Later records and batches are lost, so a citation of any day may get another answer than it did. Old passwords, tokens and roles come back too, so shut out again anyone who was shut out since, before they can reach the server.

**If a data file is cut short after the server was killed, the server may start with records missing.** After a clean stop, it refuses to start on such a file. So if the data may have been damaged after a crash, check that your latest records are there, or restore a backup.

## Upgrading
**Back up before you upgrade.** This build opens any earlier build's data. But once it has started on a folder, a build from before `with_holotypes` refuses that folder and leaves it as it is, so going back to one takes that backup. Don't force it with the `go-back:` line that its log offers, since its batches could then change final answers.

Earlier builds shut out those from before `with_holotypes` only once they had saved a batch. If you went back before that, and a batch there gave an old name a holotype, it isn't marked as late. It counts in `then` from its date, even where a final answer had null before. That can't be told from the data, so the changed answer stands.

## What is proved, and what is only tested
What's **proved** holds for every input, and `stet prove --thorough` checks the proofs. What's **only tested** has been tried on many inputs, by `stet test --thorough --scripts`. What's proved **for every route** also covers any route that's added later. The first four headings are the promises in SPEC.md.

### Following synonyms always ends at an accepted name
- This is proved for every route, from any name and on any date, in whatever order the history was entered.
- It's also proved that sound rulings are accepted. Outside a batch, if its date is allowed (see "Records are kept as they were given"), a synonym is refused just when the name already is one, or the link would make a loop on its date or a later one. With such a date, any synonym can be reversed.

### A name never has two holotypes, and keeps its own
- It's proved for every route that a name has at most one holotype, and keeps it whatever is ruled.
- It's proved that outside a batch, if its date is allowed, a holotype is accepted just when its name and specimen are on record by that date and the name has none.
- The proofs rely on the store to make one change at a time, so curators who act at once are only tested.

### A past citation uses only the records in force on its date
These are proved:
- There's an answer just when the cited name or specimen is on record. Of the records that are dated on or before the cited day, it follows the latest identification and each name's latest ruling, and within a day the last one entered.
- The chain for a date has only names that were on record by then, unless the record that leads to one came in a batch.
- An answer has holotypes just when they're asked for, with one entry for each name in the chain. An entry is never another name's holotype, nor in `then` one that's dated after the cited day.
- In `now`, an entry is null just when the name has no holotype.
- In `then`, an entry is null in just two cases: the name has no holotype by that day, or it has a late one and the chain follows no record from that batch or after it.

It's only tested that a citation is refused if it's for the future, or until the catalog is live.

### Later corrections never change that answer
These are proved:
- For every route, once a citation's answer is final, it stays final, never turns into a 404, and keeps the same `then`, with or without holotypes. A live catalog stays live.
- An answer is final just when its day is closed. No day is closed until the catalog is live, and no route closes one before it's over.
- For every route, a live catalog takes no record that's dated before the server's today, or before the day that it went live, unless it's marked as a batch's.
- For every route, a record that's marked as a batch's is added only to a live catalog, has the server's today as `entered`, and isn't dated after that. It never identifies a specimen, or rules on a name, that was on record before that change.
- A batch never changes the `then` of a name or specimen that was already on record, for any date, with or without holotypes, nor such a name's `since`. In its `now`, it can only turn a null into that name's holotype. A batch's holotype is marked as late just when its name was already on record.

It's only tested that a citation closes a past day before it's answered, which is what makes its answer final. NOTES.md lists the other ways in which a day is closed.

### Records are kept as they were given
These are proved:
- No route edits or removes an identification, a ruling or a holotype, or dates a ruling before the same name's previous one.
- In the earlier history, a record needs a date up to today, and gets that date. In a live catalog, a record outside a batch gets today's date, and is refused if it asks for another.
- Outside a batch, a record for a closed day is refused, and so is a ruling that's dated before its name's last one. A date that passes these checks is allowed, and every identification with an allowed date is accepted.
- In a live catalog, no ruling or identification is later than an open day, so none stands in the way of that day's record.
- Taken one at a time, a batch's record is accepted just when it isn't for the future and meets the conditions listed above for a batch.
- An accepted record is saved as it was given, and all other records stay as they were. A refused record changes nothing.
- An accepted record puts its names on record from its date, unless they have an earlier `since` or were on record before its batch. In a live catalog, it closes the days before its date.
- No two stored names, or specimens' numbers, differ only in their case.

Going through a batch's list is only tested: that each record is tried in turn, keeps its own date and note, and counts only the records before it. So is the rule that a refused batch, a dry run or a request with a stray query saves nothing.

### Each role does only its own work
This isn't proved, but it's tested, and the server checks it on every change. Only assistants and above identify, only curators and above rule on names and record holotypes, and only an admin makes the catalog live. Whoever lowers a role is still an admin afterwards, so there's always one.

### Where the proofs stop
- They take the store's own code on trust, and start from an empty catalog. Data that an older build saved, or that was edited by other means, isn't checked against these rules when it's loaded.
- They take the server's clock on trust, so "today" and "over" are only as right as it is.
- They know a name only by its spelling. "Apis mellifera linnaeus" is another name than "Apis mellifera", and can have its own holotype.
- They cover calls that return. It isn't proved that a request never panics, or that it finishes within its limits on time and memory.
- They don't see a request or a reply. That each route passes on the right fields, and sends what was worked out, is only tested.

### What else is only tested
The tests also cover these jobs, which have no proofs:
- Reading requests and writing replies, which error a refusal gets, the limits on lengths, refusing an author, and reducing what's typed to one spelling.
- Which names and specimens a batch's reply lists, who a record is credited to, and the histories of names and specimens, with their order.
- Signing in and out, and changing passwords and roles. Passwords and tokens are left to the server library, and every member may read the whole catalog.
- Callers who act at once, retries, crashes, a failing disk and a clock that's set back.
- Backing up and restoring. The tests read the commands from this page, and make each part of them fail in turn.
- Opening an earlier build's data, and shutting out those from before `with_holotypes`. slow/older_builds.sh tries six earlier builds, and is run by hand.

src/model.tests generates histories, in any order before the catalog goes live, and day by day and in batches after it, and compares each whole answer and history with a plain model's. The scripts in test/ give the built server a chain of 2,000 synonyms, and an earlier history of 120,000 records, both out of order. Another sends it batches of 2,000 records with the longest names, and cites a chain of 3,401 with its holotypes. One more runs this page's examples. AGENTS.md says where to find each rule's tests.

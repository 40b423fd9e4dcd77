# Reviews

## 2027-01-08, at ec2c449

One small bug, and no broken rule of SPEC.md.

### Tried, against the built server
- 39,000 selections of small random parties, with ties, pins, vetoes, hidden photos and a cover.
  Each met the wishes as well as a separate full search did, had the cover just when README.md says,
  looked the same to its guests, and stayed the same when kept.
- The largest party: 5,000 photos, 200 households with 200 keys, 50 moments, the longest picks and a
  cover. `GET /selections` took at most 3 s, and 200 guests asking at once were all answered in 12 s.
  It was the same after a restart, and closing the account removed its files. Also 50 MiB in a file
  and 20 GiB in a party, and going over each.
- A stranger, a guest and another party on the parents' routes. A hidden photo by `HEAD`, `Range` and
  ETag. Odd times, types, queries and bodies, and repeats under an idempotency key.
- An upload that's cut short, or whose key or household goes while it's arriving. 16 callers racing
  to upload, delete, keep, download and set the cover. A kill during uploads lost none of the 1,849
  that had been acknowledged.
- Not tried: a full disk.

### Bugs
1. **One ordinary upload can displace every kept picture, in a case that README.md rules out.**

   *Input:* the Kims have `count` 2 and `own_pictures` 1. Times are on 2027-01-02, in UTC.
   - Upload A (03:05:00, rating 3, shows the Kims), F (03:05:01, rating 3, nobody) and D (03:35:00,
     rating 5, nobody).
   - Set F as the cover. The Kims get A and D, with no `cover`, as README.md says.
   - Keep their selection, which pins A and D.
   - The Lees upload C (03:15:00, rating 5, shows the Kims).

   *Right answer:* by README.md, A and D. It says that "a better rated upload can't displace a kept
   picture", and that what can is an upload that joins two pins' bursts, the household's first
   eligible picture, or a new cover. C is none of those, and the cover was set before the keep.

   *What it did:* the Kims get F and C, with `cover` F. The pin of A is unmet as `same_burst`, and
   that of D as `selection_full`. It's the same if C has rating 1. So nothing that the parents checked
   is left, though they changed nothing. TICKET.md does put the cover ahead of the pins, so it may be
   README.md's promise that has to give way.

### For the owner to decide
README.md or NOTES.md allows each of these. I saw each happen, and each could hurt a user.

1. **A hidden photo comes back as a recompressed copy.** The same file with one more byte went
   straight into a selection. Should near copies be caught?
2. **A guest can take the cover off another household's card, and `unmet` doesn't say so.** The Lees
   sent the cover again, dated a second after the Kims' only picture, and the Kims lost it until the
   parents corrected its time. An unpictured household with `count` 1 lost its kept cover to a
   1-star file that a guest tagged with them. Should a missing cover be explained, and should a
   guest's copy move it?
3. **Keeping while there's a cover outlasts that cover.** The Kims (`count` 3) had A and the pins D
   and E. Cover F pushed out E, and keeping then dropped E's pin and pinned F. With the cover cleared,
   they got A, D and F. Should keeping leave the cover unpinned?
4. **A PUT of picks that has only `pinned` lifts every veto.** The household could then download the
   vetoed photo. Should a list that's left out stay as it is?
5. **One guest can shrink another household's selection.** 30 files dated 2 s apart cut it from four
   pictures to one, and hiding them didn't help. Should hidden shots still join bursts?
6. **Sending a photo again doesn't mend its damaged file.** With the stored file cut short, the photo
   stayed in the selection and its download got 503. The intact copy got 200 with `is_copy`, and the
   download still got 503. Deleting the photo and then sending it worked, but deleting drops its votes
   and correction, and clears it as the cover. Should an intact copy repair the file?
7. **A deleted photo comes back with the next copy,** and until then hiding it gets 404. Parents who
   delete an unwanted photo, and don't hide it first, can find it in a selection again.
8. **One household can use up the party's 20 GiB.** Another's upload then got 403, whose `message` is
   just `over_quota`. Anyone who can reach the server can also start a party, with 20 GiB of its own.
9. **Guests can learn a little that the parents may not intend.** One who sends a photo that's vetoed
   for them gets `is_hidden` false and then 404, which gives the veto away. Files are served as sent,
   so any record of where they were taken goes to other households.

## 2027-01-08, a second review, at e6f245f

No new bug. The code is the same as above, so that review's bug and questions stand.

### Tried, against the built server, where that review didn't look
- **Upgrades.** 15 parties each from 76b882c (before picks) and 17326e1 (before the cover) opened
  with no cover, and gave the same 1,810 answers, with their old keys. Once they had covers, the
  older builds refused to start, and lost nothing.
- **Which pictures the ratings choose.** 60,000 selections, during random copies, votes, deletions,
  corrected households, picks, covers and burst gaps. Each had exactly the pictures of a separate
  full search, and its unmet wishes in order. The pool's ratings, bursts and senders matched too.
- **No room.** With memory full, and with writes failing under a limit on file size, uploads got 507.
  The parents could still sign in, hide, veto, delete and replace a key. After the failed writes and
  a kill, the pool had just the uploads that were acknowledged.
- **Damaged data.** The server refused a journal that was missing, empty, had a wrong bit, or was cut
  short after a clean stop. One that I cut after a kill opened without its last changes, and the log
  said so. A photo with a wrong byte was never sent whole. A linked data folder worked, and a second
  server on the same folder was refused.
- **The most votes.** With 200 households voting on each of 5,000 photos, `GET /selections` took 3 s,
  keeping 0.2 s, and the server under 450 MiB. A party with 20,000 hidden files was closed just
  before a kill, and its keys and files were gone after the restart.
- **Uploads and keys.** A hidden file sent in chunks stayed hidden, and as a form, gzipped or in part
  it was refused. 100 uploads at once that took 90 s each, and 300 racing copies of one file. Hiding
  or deleting a photo lets a download that has begun finish. 64 racing requests for a key left one
  that worked. Korean names, an account named `key:abc`, a closed account's name used again, and
  README.md's walk.
- Not tried: a disk that's really full, and restoring a backup.

### For the owner to decide
I saw each of these happen. The documents don't rule them out, but each could hurt a user.

1. **Keeping can pin a picture that the parents never saw.** They checked the Kims' A and D (`count`
   2). The Lees then sent X, with 5 stars and the Kims tagged, and keeping pinned A and X. Only its
   reply showed that. Should keeping take the ids that were checked, and refuse if they've changed?
2. **A kept selection can still grow.** With `count` 3 and two pictures kept, a guest's next 1-star
   file went in unchecked. And renaming a household with a PUT of just `name` reset its `count` from
   2 to 8, which added four pictures. Should keeping close a selection?
3. **A wrong password deletes the party.** Within ten minutes of signing in, `DELETE /me` with
   `{"password":"not the password"}` got 204, and the account and its files were gone. None is needed
   then, but a client that asks for it as a last check gives no protection. Should one that's sent be
   checked?
4. **A copy in the wrong time zone puts two shots of one burst on a card.** D and E were a second
   apart, and the Kims got D alone. After a copy of E dated nine hours early, they got both. Sending
   the true time again didn't undo it, and nor did removing the sender. Should the parents be shown
   when a photo's copies disagree?
5. **A second correction undoes the first.** The parents corrected E's time, and later only its
   households. The wrong time came back, and the Kims got both shots again. Should a field that's
   left out stay as it is?
6. **One wrong tag can cost a household its only true picture.** The Lees tagged the Kims (`count` 1)
   in a 5-star photo that they aren't in. It replaced the Kims' own, with nothing unmet, and sending
   it again without the tag didn't help. Should a sender be able to take back a tag?
7. **Busy guests can time the parents out, at the very largest size.** With all 200 households in
   each of 5,000 photos, and 25 guests asking for their selections without a pause, 4 of 11 calls of
   `GET /selections` got 504 after 30 s. With four households in each photo, all answered within 3 s.

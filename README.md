# Language Interview Guide

A fieldwork prompter for collecting verb forms by person, number and tense. It puts one question at a time, mixes the order, comes back quietly to doubtful answers, and winds down at the agreed time. Out come the tables and the next session's list.

It's a web page with no server. Notebooks are saved in the browser, and after the first visit the released page opens without a network. It's written in Stet, whose pages are experimental, and it has only been tried in Chromium.

    stet run --watch    # serves it at http://127.0.0.1:8080
    stet test           # runs the tests, some of which need Chromium
                        # with --scripts, it also tries the built page, offline and in several tabs, and its downloaded tables
    stet prove          # proves the claims
    stet release        # writes the site to site/dist, which works in any folder

## The owner's choices, and their limits

- **One tab at a time uses the notebooks.** Any other says so, and shows nothing else. Once the first is closed, crashes or goes to another site, one waiting tab reads what was last saved and carries on. After a move to another site, that can take three minutes, unless the waiting tab is reloaded. Changes that the first couldn't save go with it. Reloading the first also gives a waiting tab the turn. This takes the browser's locks, which need https or localhost. Without them the page still opens, and warns to use just one tab. A tab that's still running a version from before this rule isn't kept out.
- **A note or a recorded question that has a private word reads "[withheld]" in the files,** as a whole. Its answer's form is still exported, and Export says which were withheld. The browser keeps both texts, so lifting the mark brings them back, though not in a notebook that was opened from the file. A private word in the plan, or in another answer's form, is only pointed out, and while the name is there, Export doesn't list it as left out.
- **While the name's mark is ticked, every name that the notebook has had is private,** whether it was changed before or after the tick. Former names are kept in the browser alone, and are never added to a file, ticked or not. One can't be forgotten, so a stand-in such as "Consultant B" stays private too. A notebook that's older than this rule, or was opened from a file, knows no former name, and an older version of the page drops those of a notebook that it changes. If no name is known, Export doesn't list it as left out, and warns that it can't be looked for until it's typed under Plan. A name with no letter or digit counts as unknown.
- **The search for private words goes by whole words,** in any capitals. It looks for each word of a private name that has three letters or more, or the whole name if none has; a private verb's meaning and each of its wordings; and each private answer, both whole and as its form. One of several words has to be there in full. So it misses a form or a verb that has a suffix, any word in another spelling, a nickname, and the words of a private form's note. A chance match is withheld too.
- **In that search alone, İ, I, ı and i are one letter, and the apostrophes ', ’ and ʼ are one mark.** An apostrophe also ends a word there, so a private "ani" is found in "llamkʼani", and the name Tʼika in "ika". A private text that's only apostrophes is found in any text that has one. A word is missed with its apostrophe left out or typed as another letter, such as ʻ.
- **A name's word of three letters or more is also found at the start of a longer word,** so Rosa is found in "Rosaqa", and by chance in "rosary". It's missed after a prefix, inside a word, in the middle of writing that has no spaces, and where a suffix changes its letters or accents, as in "Rosita" or "Rosáy". A shorter word is never found before a suffix, or apart from the rest of its name, so "Li Na" is missed in "Na laughed" and "Li Naqa".
- **A form can be declined just after it's answered.** *Never ask again* is beside "The previous answer", on the closing screen too. It asks first, naming the form and never its answer, and then declines that one form, as under Tables. The answer is kept, and so are the question on the screen and what's typed for it. It reaches only the session's latest answer, and can't be undone.
- **The browser is asked to keep the notebooks for good,** once there is one. It's asked at most once each time that the page is loaded, and never while a session is on the screen. Until it has agreed, the list of notebooks warns that they may be cleared. It may refuse without asking anyone, and its agreement doesn't stop a person from clearing its data.
- **A question that comes up private has its Private box locked,** since the mark may cover an earlier answer. Words beside the box say so, and point to Tables, which opens only after the session.
- **No file names a private verb, even a declined one.** So in a notebook that's opened from the file, that verb can be added and asked again. If its word was also typed in the plan or as another form, that's only pointed out.
- **There is no backup with the private parts in it.** The browser has their only copy, and they go with its data or with the device.
- **A recheck always waits for three other answers, even on a later day.** So a plan with fewer than four forms to ask gets no rechecks. The Sessions screen says so.
- **The CSV is safe for a spreadsheet, and so isn't exact.** A cell such as `=mi` or `-ni` gets a `'` before it, and so does `'=mi`. So can such a sign after a comma or a semicolon inside a cell, as in `arí,'=mi`. A script has to take those off. The other files leave it as typed.

## Sentences and their forms

An answer is kept whole, and its *form* is what goes in the tables.

- **An answer's words** are what lies between its white space, less any of `. , ; ! ? ¿ ¡ " “ ”` at either end. Those marks alone make no word. Apostrophes, hyphens and colons stay, since they spell sounds.
- **The form is the picked words,** adjacent or not, in their order, with one space between. With none picked, it's the whole answer, marks and all. No pick changes what was typed.
- **The limits of that rule.** Only a whole word can be picked, so a verb can't be parted from a clitic that's written on to it, or picked out of writing that has no spaces. Words with just a mark between them, as in `qayna,purirqani`, are one word. Any other mark stays on its word, such as `( ) « » ‘ ’ … — 。`. A listed mark that spells a sound, as `!` does for a click, is lost from either end of a picked word, so pick nothing in such an answer. A verb that's capitalized because it opens the sentence keeps its capital, and so differs from the same verb without one.
- **The plan says what the verb usually is:** the whole answer, which picks nothing, the last word or the first word. Every notebook starts at the whole answer, old ones too. Changing it alters no saved answer. The starting plan's questions ask for sentences, so choose before the first session, or regular verbs will be rechecked and each answer will have to be picked by hand.
- **In a session,** the words appear under the field, with the plan's choice picked. They wrap, while the field itself stays one line. Tap or click a word, or Tab to it and press Space. Enter saves from there too. Picks made by hand last until the number of words changes, and then the plan's choice returns. None of this depends on an earlier answer.
- **Under Tables,** a cell shows each differing form once. Opening it shows each whole answer with its picked words set off, and any answer's picks can be changed there.
- **The pattern, the paler beginning and whether answers agree go by forms alone.** Two sentences with the same form confirm it, and both are kept.
- **In the files,** the tables' cells and the CSV's "form" have the form. Under each verb's table comes every answer that has a pick and is more than its form, apart from typing slips. Outer spaces don't make it more, and a period does. The CSV's last column, "sentence", has every answer as typed.
- **The notebook file** keeps the picks and the plan's choice. In it, "form" is still the whole answer, and "picks" counts its words from 0. A file is refused if a pick names no word of its answer, is repeated or is out of order. Older notebooks and files open with nothing picked, and an older version of the page drops the picks of a notebook that it opens from a file or changes.
- **A private form's sentences stay out with it,** and its whole answer and its form both count as private words. Its other words don't count one by one, so a verb that wasn't picked isn't looked for, and a form of several words is found only where they stand together.
- **Another answer that has a pick and a private word reads "[withheld]" in the files,** even if it's no more than its form, and Export says so. Its form is still exported, and a private word in that is only pointed out. An answer with no pick is all form, so a private word anywhere in it is only pointed out. In a notebook that's opened from the file, a withheld answer keeps its form, can't be picked again, and is still "[withheld]" in that notebook's files.

## The downloaded tables

- **A verb's tenses are split among as many tables as it takes to fit upright A4.** Each has its verb, persons and tenses. On a narrow screen, a table scrolls sideways.
- **A word of up to 20 letters is never broken,** even at a hyphen. A much longer one may be, and is never cut off.
- **A form that wraps has its later lines indented,** and where a cell has several forms, each has a bullet.
- **The limits.** The file has no script, so widths are reckoned from the letters, generously. Wide margins, or letters far wider than an M, leave it to the browser to shrink the printout. A word that has more marks than letters may count as a long one.
- **A right-to-left form has an outer hyphen, period or apostrophe at the wrong end,** here and under Tables, so a suffix can look like a prefix. Opening its cell under Tables shows it the right way round.

## Looking back

*Look back* is beside "The previous answer", on the closing screen too.

- **It lists up to eight of this session's latest answers,** newest first, each with its verb, person and tense, and its picked words set off. Slips are listed, and so are private answers and those whose form was declined afterward. The list is for the researcher: a speaker who can see the screen can read it.
- **While a form is being asked again, its earlier answers are left out,** slips too, since a recheck never displays the earlier answer. Older answers fill the list, and nothing marks the gap, so it doesn't give the recheck away. Once that question is answered or skipped, they can be listed again. So a wrong pick can't be put right while its own recheck is on the screen.
- **Picks and *My typing slip* can be changed there,** just as under Tables. A change is saved at once, and counts for the questions still to come. The question that's already waiting stays, with all that's typed and picked for it.
- **No question is put while the list is open.** If a change on the closing screen leaves something to ask, that's put once the list is closed, if there's still time. So a pick that's moved in two taps, or a tick that's taken back, costs no question. But that question can be for a form whose answer was just on the list.
- **It's closed until it's opened,** after a reload too. *Done*, Escape or a click outside closes it, and the cursor goes to the answer field, or else to the closing screen's heading. The clock runs on meanwhile.

## Using it

To look around, choose **Try the Quechua example**. It has a pretend speaker who answers for you. Her forms follow Southern Quechua, and a few come in sentences, but it isn't field data.

1. **Plan.** Start a notebook, and give it meanings, persons, tenses and question templates such as `How would you say “Yesterday {person} {verb}”?`. A verb's *Wording* says how it reads in each tense, so the questions can be in any language. If the answers will be sentences, say where their verb usually is.
2. **Sessions.** Agree on a length, and begin. Type each answer, check which words are picked, and press Enter, or Shift+Enter if it's unsure. A letter's button writes at the cursor, over any selection, in whichever of the answer and the note last had it. For each new question that's the answer. A question can also be marked private, skipped for the rest of the session, or declined. In a pause, *Look back* to put a pick or a slip right.
3. **Tables.** Between sessions, choose a form to see each of its answers and what the pattern suggested, or to pick other words.
4. **Export.** Download the tables, the next session's list, the answers as CSV, or a notebook file to open on another device.

## The rules that it keeps

The proofs are about the rules in site/src/rules/, and cover every change that a screen can ask for in a notebook. The screens, the saving and the writing of the files are only tested. REVIEWS.md has the bugs that were found in what isn't proved.

**A recheck never comes right after the original.**
- Proved: the waiting question is never for the form of any of the last three answers, even across sessions. No form is asked more than twice in a session, or again in the session that skipped it.

**A recheck never displays the earlier answer.**
- Proved: a question's words come from the plan, which holds no answers. No answer for the waiting question's form is chosen for *Look back*.
- Only tested: a recheck looks like a first asking, apart from its wording and any private mark. *Look back* doesn't say when it leaves an answer out. The browser's suggestions are off, and the tables can't be opened during a session.

**Differing answers are both kept exactly as typed.**
- Proved: an answer is stored with its text and note as entered, under the question that was on the screen and the current session. Nothing removes it, alters any of that, or takes its form out of the plan. Its unsure and slip marks change only when that's asked for. A table's cell is given the form of every answer that isn't a typing slip, and no form twice.
- Only tested: slips are kept out of the cells. Every screen warns for as long as a save has failed. A reload or a skip asks before it drops what's been typed.

**A form is its whole answer, or words picked from it, in order.**
- Proved: the form is the picked words with a space between, or the whole answer if none is picked. Saved picks change only by picking again, and never change what was typed. The pieces that a sentence is shown in add up to it. As an answer is typed, its picks last until its number of words changes, and are then the plan's.
- Checked whenever an answer is made or read: its picks are in order, and name its own words.
- Only tested: where words begin and end, which are set off, and that a file with bad picks is refused.

**Words outside the form never cause or prevent a recheck.**
- Proved: whether two answers differ goes by their forms. Two or more answers that all have one form confirm it, if the latest is sure and it isn't declined.
- Only tested: the pattern and the paler beginning go by forms too.

**Looking back changes only picks and slips, as Tables would.**
- Proved: the list is given this session's latest eight answers, or all if there are fewer, newest first, apart from those for the waiting question's form. Changing a pick or a slip leaves every answer's text, the waiting question and the session as they were. It gives the same notebook as making that change after the session.
- Only tested: each box changes the right answer, and what's typed and picked for the waiting question stays. Also opening and closing the list, the cursor, touch, the keyboard and the fit on a phone.

**What the speaker declines is never asked again.**
- Proved: a refusal is recorded as it's made, and is never forgotten. What was declined stays in the plan, and is never asked or put on the next session's list, shown or exported. Declining the previous answer's form leaves the waiting question. A notebook that's opened from a file declines each form that it has as withheld.
- Only tested: a file's refusals and withheld forms are read back, and a declined verb can't be added again in other capitals.
- Not covered: another notebook. Even one that's opened from this one's file doesn't know of a verb that was both declined and private.

**A private mark stays.**
- Proved: a mark on a form, a verb or the name is recorded as it's made, and only unticking that same mark lifts it.
- Proved: a notebook never forgets a name that its speaker has had.
- Only tested: each box sets the right mark, and the mark and the former names outlast a reload.

**What's marked private stays out of exports.** The files are all written from one copy of the notebook.
- Proved: that copy has no answer or note for a private form, no private verb, no former name, and a blank for a private name. It has every other answer and verb, and adds none. Where the search finds a private word, a note or a recorded question reads "[withheld]", and an answer with a pick is cut down to its form. Nothing else in an answer changes. The copy can always be made, unless memory runs out.
- Checked by the compiler: just one function downloads files, and it takes that copy.
- Only tested: which words are private, former names among them, and that the search finds them, with a name's suffix or another i or apostrophe. So **it isn't proved that a private word typed somewhere else stays out,** and the search has the limits above. Also only tested: the files don't depend on the private answers, apart from which texts are withheld; Export names those texts, and lists the name as left out only once it has looked for it; and a printout of the page shows no screen or private name.
- Not covered: a private word in the plan, or in another answer's form, is exported. That Export points it out is only tested.

**What's typed in a note never changes the answer or its picks.**
- Only tested: a letter's button writes in the field that last had the cursor, by mouse, touch and keyboard.
- Not covered: the cursor goes to the answer after *Private*, a box beside "The previous answer", *Look back* or five more minutes, even if it was in the note.

**Every form in the downloaded tables can be read whole.**
- Proved: when a verb's tenses are shared out among tables, each goes in just one, in order.
- Only tested: each form is under its person and tense, and no word of up to 20 letters is broken. None overlaps or is cut off, and a wrapped form is indented. That's measured in Chromium at the widths of a phone, a laptop and A4, for up to 30 tenses (site/test/tables.mjs).

**The plan stays as it was made.**
- Proved: the plan, the language, the speaker's name and the letters at hand change only when they're edited, and a refused edit changes nothing in them. A form leaves the plan only when its verb, person or tense is removed.
- Only tested: what each edit does.

**It winds down at the agreed time.**
- Proved: only agreeing on five more minutes moves a session's end, and no new question is put after it. No new form is started in the last tenth of the time, up to five minutes, or in the last minute of extra time.
- Only tested: the clock on the screen, and its notices.

**It doesn't stop early.** A form is *free* unless it's declined, is among the last three answers, or has been skipped or asked twice in this session.
- Proved: a question is waiting whenever there's time for a free form that's new or due. If such a form is only too recent, and a settled one is free, there's a question too. Both take every tense to have a template. No edit undoes that, and a file is refused without.
- Proved: a change of a pick or a slip puts no question itself, but the same holds again after the step that resumes the session, whatever was changed. The screen takes that step in the handler that closes *Look back*, and whenever a session appears, as after a reload.
- Only tested: each way of closing the list reaches that handler, and the notebook that the step gives is saved and drawn. The starting plans have templates, and a session is offered just when it would put a question.

**Similar questions are spaced apart.** Sharing a verb makes two questions more alike than sharing a person and a tense.
- Proved: the verb changes from one question to the next whenever there's time for a free form, new or due, that would change it. No free recheck is less like the previous question than the one that's put. In a plan of up to seven verbs, no free new form is either, until the wind-down.
- Only tested: which new forms a longer plan offers, how ties are settled, and that the order varies.

**Doubtful answers come back.**
- Proved: a form is *due* just when its latest answer is unsure, its only answer was found to break the pattern, or it has exactly two answers and they differ. Slips don't count, even unsure ones, so *Ask again later* does nothing on a slip, and a declined form is never due. The next session's list on the screen has every form that's due or unanswered, and no other.
- Proved of the exported list: it has every form that isn't private and is due or unanswered, judged without the private answers. So **it can lack a recheck that's on the screen,** or have one more, when private answers were what showed the pattern.
- Only tested: finding the forms that break the pattern, what counts as differing, and that rechecks come among the new forms and not last.
- Not covered: a session may end before it reaches a due form.

**No tab undoes what another has saved.**
- Only tested: just one of up to three tabs has the notebooks, and no saved answer, refusal or mark is lost as they open, close, reload and fail to save. A tab takes over from the last save after a crash, and one that's alone doesn't wait (site/test/tabs.mjs).

**A notebook is erased only after a yes.**
- Proved: erasing always follows a yes in a dialog.
- Checked by the compiler: only site/src/library.stet uses the browser's storage.
- Only tested: that file changes a notebook only by the proved rules, and never writes a new one over an old one.

**The browser is asked to keep the notebooks.**
- Only tested: when it's asked, and that the list warns until it agrees. The browser's answers are faked, in site/test/keeping.mjs too.

**It works without a network.**
- Only tested: after one visit, the built page opens in a new Chromium with its server gone, and takes an answer (site/test/offline.mjs).
- Not covered: a network that answers for the site, as a Wi-Fi login page can over plain http, is shown in place of the guide.

**Where the proofs stop.**
- That a screen passes on what was typed or ticked, and draws what the rules give it, is only tested.
- A proof is about one copy of a notebook. That only one tab has a copy is only tested.
- A proof says nothing about a step that fails with an internal error or never ends. That's ruled out for making the copy for the files, but not for the rest, such as finding the pattern or writing the files.

## Choices where the brief was silent

- **The pattern** is found by analogy with the other verbs: *rimani* is to *rimanki* as *purini* is to *purinki*. A form is also in doubt if it looks unlike the rest of its own verb. This sees endings and prefixes, and not changes inside a stem, so it can miss an odd form or doubt a good one. It doubts many in a language with verb classes, and sees little in a lone verb.
- **A form is asked at most twice in a session.** A recheck uses another template if its tense has one. When only rechecks are left, settled forms are asked again to make the gap, however many answers they have.
- **What has been asked about stays in the plan,** and so does the form whose question is waiting. Its name can't be changed, even if it's misspelled.
- **A long list of verbs** is taken four at a time, and the last seven together.
- **Answers can't be edited,** apart from their picks. One can be marked as a typing slip, which keeps it in the record but out of the tables. Two answers agree if their forms differ only in outer spaces or in how an accent is encoded, and both are still shown.
- **Privacy covers a whole form or verb,** with its later answers, since a recheck would give the same words away. An exported table says "Withheld" for a private form.
- **A question's Private box marks its form at once,** whether or not it's answered. It can be unticked while that question is on the screen. If the question comes back, or the page is reloaded, the box is ticked and locked, since the mark may cover an earlier answer. Lift it with *Keep private* just after answering, or under Tables.
- **The notebook file is an export too,** so the browser has the only copy of what's private, and clearing its data erases that. The file opens as a new notebook, which treats each withheld form as declined. That has the same title as the original, unless the name is private, so take care which one you erase. Printing the page itself gives only a pointer to the exported tables.
- **Refusals belong to one notebook.** Another notebook, or one opened from an older file, doesn't know of them. They go by name, as answers do, so a verb that's renamed by hand in a file loses both. Erasing a notebook erases everything in it.
- **A note is saved with its answer,** so skipping or declining a question drops it, after a warning. A verb or a person that's typed and not yet added is dropped on going to another part of the notebook, and Escape drops a tense's unsaved templates without asking.
- **A verb keeps its wordings** for a tense or a person that's removed, and uses them if that's added again in the same capitals. With "INCL" for "incl", or "Past" for "past", it doesn't, and nothing warns.

## Stet's parts

It uses the look, icons, dialog, toasts, tabs, uploads and extra/data_table. It leaves out combobox, since suggestions would show earlier answers and an answer's words are just a row of checkboxes, and shortcuts, since there's just one key to handle and Alt chords are how people type accents. It leaves out extra/sortable, since the page chooses the order of the questions. The exported tables are plain HTML, so that they need no script.

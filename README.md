# Language Interview Guide

A fieldwork prompter for collecting verb forms by person, number and tense. It puts one question at a time, mixes the order, comes back quietly to doubtful answers, and winds down at the agreed time. Out come the tables and the next session's list.

It's a web page with no server. Notebooks are saved in the browser, and after the first visit the released page opens without a network. It's written in Stet, whose pages are experimental, and it has only been tried in Chromium.

    stet run --watch    # serves it at http://127.0.0.1:8080
    stet test           # runs the tests, some of which need Chromium
    stet prove          # proves the claims
    stet release        # writes the site to site/dist, which works in any folder

## Using it

To look around, choose **Try the Quechua example**. It has a pretend speaker who answers for you. Its forms follow Southern Quechua, but it isn't field data.

1. **Plan.** Start a notebook, and give it meanings, persons, tenses and question templates such as `How would you say “Yesterday {person} {verb}”?`. A verb's *Wording* says how it reads in each tense, so the questions can be in any language.
2. **Sessions.** Agree on a length, and begin. Type each answer and press Enter, or Shift+Enter if it's unsure. A question can also be marked private, skipped for today, or declined.
3. **Tables.** Between sessions, choose a form to see each of its answers and what the pattern suggested.
4. **Export.** Download the tables, the next session's list, the answers as CSV, or a notebook file to open on another device.

## The rules that it keeps

The rules are in site/src/rules/, which has no vars or views. The proofs are about that code. That the screens call it rightly, and draw what it gives, is only tested.

| Rule | Proved | Only tested |
|-|-|-|
| A recheck never comes right after the original. | The question that's waiting is never for the same form as any of the last three answers, even across sessions. | That a recheck which is due does get asked. |
| A recheck never displays the earlier answer. | A new question's words are among those made from the plan, which holds no answers. | That the screen shows nothing else of the answer, looks like any other question, and turns off the browser's suggestions. The tables can't be opened during a session. |
| Differing answers are both kept exactly as typed. | An answer is stored with the text that was entered, under the form that was on the screen. No change to a notebook removes or retypes one. A table's cell is given every answer for its form, apart from those marked as typing slips. | Saving, and writing them to the files. |
| What the speaker declines is never asked again. | No change to a notebook forgets a refusal. A declined form or verb is never the waiting question, and is never on the next session's list. | That it can't be removed from the plan and added again, and that it's still not asked in a notebook that's opened from a file. |
| What's marked private stays out of exports. | The copy that exports are made from has no answer or note for a private form, no private verb, and a blank for a private name. It has every other answer. The compiler checks that files are downloaded by just one function, which takes that copy. | That the four files come out byte for byte the same, whatever the private answers were. |
| It winds down at the agreed time. | No new question is put once the time is up. | That the last tenth of the time, up to five minutes, starts no new forms. |
| Similar questions are spaced apart. | Of the forms on offer, the one that's picked is least like the previous question. | Which forms are on offer, and that the order varies. |
| Doubtful answers come back. | Unless it's declined, a form is due if its latest answer is unsure, or if its only answer was found to break the pattern. | Finding the forms that break the pattern, and that two differing answers bring a third asking. |

## Choices where the brief was silent

- **The pattern** is found by analogy with the other verbs: *rimani* is to *rimanki* as *purini* is to *purinki*. A form is also in doubt if it looks unlike the rest of its own verb. This sees endings and prefixes, and not changes inside a stem, so it can miss an odd form or doubt a good one.
- **A form is asked at most twice in a session.** A recheck uses another template if its tense has one. When only rechecks are left, settled forms are asked again to make the gap, so a plan with fewer than four forms to ask gets no rechecks.
- **A long list of verbs** is taken four at a time, and the last seven together.
- **Answers can't be edited.** One can be marked as a typing slip, which keeps it in the record but out of the tables. Two answers agree if they differ only in outer spaces or in how an accent is encoded, and both are still shown.
- **Privacy covers a whole form or verb,** with its later answers, since a recheck would give the same words away. An exported table says "Withheld" for a private form. A private word that you've typed somewhere else, such as in another form's note, isn't found.
- **The notebook file is an export too,** so the browser has the only copy of what's private, and clearing its data erases that. The file opens as a new notebook, which treats each withheld form as declined. Printing the page itself gives only a pointer to the exported tables.
- **Refusals belong to one notebook.** Another notebook, or one opened from an older file, doesn't know of them, and a file has no trace of a private verb. Erasing a notebook erases everything in it.
- **In the CSV,** a cell that a spreadsheet would run as a formula, such as `=mi`, gets a `'` before it. The other files leave it as typed.

## Stet's parts

It uses the look, icons, dialog, toasts, tabs, uploads and extra/data_table. It leaves out combobox, since suggestions would show earlier answers, and shortcuts, since there's just one key to handle and Alt chords are how people type accents. It leaves out extra/sortable, since the page chooses the order of the questions. The exported tables are plain HTML, so that they need no script.

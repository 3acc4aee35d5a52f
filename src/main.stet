// script-pages lock DRAFT --out FOLDER
// script-pages revise SCRIPT DRAFT --out FOLDER
// script-pages catch-up HELD CURRENT --out FOLDER
//
// Reads the files, and saves an issue or a catch-up in a new folder.
import cli
import file_trees
import io
import system
import ./cues { Cues }
import ./draft
import ./issue { FailedCheck, Issue }
import ./legacy { NotAScript, OldReader, OldWriter }
import ./locked_script { LockedScript }
import ./paging { NoRoomForSpeech }
import ./pile { NotAnEarlierIssue, Pile }
import ./printing { is_printout }
import ./revising
import ./script { Page, Paragraph }
import ./stars { Stars }
import ./summary
import ./trimming { trimmed_pages }

// All that's ever written is an Issue and a Pile, which have been checked.
claim never uses files except [files.read, save]
claim never uses OldWriter

// An issue was checked against the draft that was read, and against the issued script if there is
// one. A run that reads a draft doesn't save sheets without their issue.
claim before save(issued, _, _) {
  if issued is some(checked) {
    last read_draft returned paragraphs and checked.draft == paragraphs
  } else {
    not read_draft called
  }
}

claim before save(issued, _, _) {
  if issued is some(checked) {
    not read_issued called or (last read_issued returned script and checked.previous == script)
  }
}

// The stars were checked against the same script, and they're on just the issue's sheets.
claim before save(issued, pile, _) {
  if issued is some(checked) {
    pile.held == checked.previous.pages
      and pile.pages == checked.script.pages
      and every page: Page { pile.sheets.has(page) == checked.sheets.has(page) }
  }
}

// Writes the pages of a shooting script, and keeps their numbers through its rewrites.
data Options { command: Command }

type Command =
  | lock(draft: cli.File, Output)  // number a draft's pages for its first issue
  | revise(script: cli.File, draft: cli.File, Output)  // issue the pages that a new draft changes
  | catch_up(held: cli.File, current: cli.File, Output)  // gather the sheets of missed nights

data Output {
  out: cli.File,  // a new folder for the sheets, and the script if it's new
}

Options is cli.Cli { command as "COMMAND" }
Output is cli.Cli { out as "-o --out FOLDER" }

data Failure { exit_code: u8, message: Text }

const bad_input: u8 = 1
const bad_file: u8 = 2
const failed_check: u8 = 3

fn read(file: cli.File) -> List<u8> {
  io.read(file.path()) catch e {
    fail Failure { exit_code: bad_file, message: "{e.unquoted()}" }
  }
}

fn read_draft(file: cli.File) -> List<Paragraph> {
  draft.parse(read(file)) catch draft.Mistake { line_number, problem } {
    fail Failure { exit_code: bad_input, message: "{file}: line {line_number}: {problem.message}" }
  }
}

fn read_issued(file: cli.File) -> LockedScript {
  claim if succeeds {
    last OldReader.read returned stored and result.pages == trimmed_pages(stored.pages)
  }

  stored = OldReader.read(read(file)) catch NotAScript { reason } {
    fail Failure { exit_code: bad_input, message: "{file}: {reason}" }
  }

  LockedScript.of(stored)
}

// The folder appears whole or not at all, and never replaces one that's there. A catch-up has no
// issue.
fn save(issued: read Issue?, pile: Pile, folder: cli.File) {
  claim never uses files except [file_trees.save_tree_with, add_files]
  claim before add_files(_, added_issue, added_pile) {
    identical(added_issue, issued) and identical(added_pile, pile)
  }

  claim if succeeds { add_files returned _ }
  claim before file_trees.save_tree_with(_, options, _) { not options.replace_target }

  options = system.TreeOptions { max_total_bytes: Size.largest(), mode: 0o666 }
  file_trees.save_tree_with(
    folder.path(),
    options,
    (edit tree) => add_files(edit tree, issued, pile),
  ) catch e {
    fail Failure { exit_code: bad_file, message: "{folder}: {e}" }
  }
}

// The crew gets the pages that were checked, with all of their words and their script's cues.
fn add_files(edit tree: file_trees.TreeWriter, issued: read Issue?, pile: Pile) {
  claim never uses files except [add_file]
  claim before add_file(_, name, text) {
    (name == "script.lsp" and issued is some(checked) and text == checked.file)
      or (name == "script.txt"
        and issued is some(checked)
        and is_printout(text, checked.script.stored.pages, Cues.of(checked.script.pages), Stars {}))
      or (name == "sheets.txt" and is_printout(text, pile.sheets, Cues.of(pile.pages), pile.stars))
  }

  claim if succeeds { add_file(name: "sheets.txt") returned _ }
  claim if succeeds and issued is not none {
    add_file(name: "script.lsp") returned _ and add_file(name: "script.txt") returned _
  }

  if issued is some(checked) {
    add_file(edit tree, "script.lsp", checked.file)
    add_file(
      edit tree,
      "script.txt",
      printing.printed(checked.script.stored.pages, Cues.of(checked.script.pages)),
    )
  }

  add_file(edit tree, "sheets.txt", printing.printed(pile.sheets, Cues.of(pile.pages), pile.stars))
}

fn add_file(edit tree: file_trees.TreeWriter, name: Str, text: Str) {
  tree.add_file(name, add => add(text))
}

fn lock(draft_file: cli.File, folder: cli.File) {
  claim before Console.print(_) { save returned _ }

  paragraphs = read_draft(draft_file)
  first = Issue.checked(LockedScript.empty(), paragraphs, paging.first_pages(paragraphs))
  save(first, Pile.of_issue(first), folder)
  Console.print("locked {first.script.pages.size.with_noun("page", "pages")}")
}

fn revise(script_file: cli.File, draft_file: cli.File, folder: cli.File) {
  claim before Console.print(_) { save returned _ }

  previous = read_issued(script_file)
  paragraphs = read_draft(draft_file)
  sheets = revising.sheets_for(previous, paragraphs)
  revised = Issue.checked(previous, paragraphs, sheets)
  pile = Pile.of_issue(revised)
  save(revised, pile, folder)
  for line in summary.lines(pile) { Console.print(line) }
}

fn catch_up(held_file: cli.File, current_file: cli.File, folder: cli.File) {
  claim before Console.print(_) { save returned _ }
  claim before save(issued, pile, _) {
    issued is none
      and (any read_issued(file) returned script {
        file == held_file and script.pages == pile.held
      })
      and (any read_issued(file) returned script {
        file == current_file and script.pages == pile.pages
      })
  }

  held = read_issued(held_file)
  current = read_issued(current_file)
  pile = Pile.of_missed_nights(held, current) catch NotAnEarlierIssue {} {
    message = "{held_file} isn't an earlier issue of {current_file}"
    fail Failure { exit_code: bad_input, message }
  }

  save(none, pile, folder)
  for line in summary.lines(pile) { Console.print(line) }
}

fn report(exit_code: u8, message: Str) -> u8 {
  io.report(exit_code, "script-pages: {system.unquoted_line(message)}")
}

fn main() -> u8 {
  options = cli.read<Options>("script-pages") catch e { return cli.report(e) }
  {
    match options.command {
      :lock(draft_file, output) => lock(draft_file, output.out)
      :revise(script_file, draft_file, output) => revise(script_file, draft_file, output.out)
      :catch_up(held_file, current_file, output) => catch_up(held_file, current_file, output.out)
    }
  } catch e {
    return match e {
      Failure(failure) => report(failure.exit_code, failure.message)
      NoRoomForSpeech(page) => report(
        bad_input,
        "the name and directions at \"{page.first_line}\" leave no room on their page for the speech",
      )
      FailedCheck(check) => report(failed_check, "nothing was issued, because {check.message}")
    }
  }

  0
}

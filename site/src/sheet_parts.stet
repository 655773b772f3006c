// The views of a count sheet, which is either the live one or a signed one.
import extra/data_table
import ../../src/clearances { SheetRow }
import ../../src/history { ShownEntry }
import ./item_parts { KindIcon, out_label }

// No item can have more out than in, so these totals only balance when every item does.
pub view Balance(rows: List<SheetRow>) {
  carried_in = rows.sum(row => row.carried_in)

  <dl class="balance" style.--longest="{carried_in.with_commas().char_count()}">
    <Term label="Carried in" pieces={carried_in}/>
    <Term label={out_label(rows.sum(row => row.not_found))} pieces={rows.sum(row => row.out)}/>
    <Term label="Confirmed fixed" pieces={rows.sum(row => row.confirmed)}/>
    <Term label="Unaccounted for" pieces={rows.sum(row => row.unaccounted)}/>
  </dl>
}

view Term(label: Str, pieces: Int) {
  <div><dt>{label}</dt><dd>{pieces.with_commas()}</dd></div>
}

// The items that don't balance come first. A signed sheet has nothing unaccounted for to split up.
pub view SheetTable(rows: List<SheetRow>, is_signed: Bool) {
  live columns = [
    data_table.column("name", "Item", cell_class: "wrap"),
    data_table.column("brought_by", "Brought by", cell_class: "wrap"),
    data_table.column("carried_in", "In"),
    data_table.column("out", "Out"),
    data_table.column("confirmed", "Fixed"),
    data_table.column("unaccounted", "Unaccounted", hidden: not is_signed),
    data_table.column("loose", "Loose", hidden: is_signed),
    data_table.column("awaiting", "Waiting", hidden: is_signed),
    data_table.column("missing", "Missing", hidden: is_signed),
  ]
  var sort = ""
  live table = data_table.table(
    rows,
    row => "{row.item_id}",
    @columns,
    data_table.Query { sort: @sort, page_size: max(rows.size, 1) },
    default_sort: "-unaccounted",
    on.query: @sort = value.sort,
  )

  // A sheet is signed and printed as a whole.
  tested claim @table.page.size == rows.size

  <data_table.Table
    table={@table}
    class="sheet"
    label="Count sheet"
    empty="Nothing inside, and nothing moved."
  >
    view cell(row, field) {
      if field == "name" {
        <span class="with-icon">
          <KindIcon kind={row.kind}/><a class="item-name" href="/items/{row.item_id}">{row.name}</a>
        </span>
      } else if field == "out" and row.not_found > 0 {
        <span>
          "{@table.cell_text(row, field)} "
          <b class="warning">"({row.not_found.with_commas()} not found)"</b>
        </span>
      } else if field is "loose" | "awaiting" | "missing" and @table.cell_text(row, field) != "0" {
        <b class="danger">{@table.cell_text(row, field)}</b>
      } else {
        "{@table.cell_text(row, field)}"
      }
    }
  </data_table.Table>
}

// The words with which a declaration admits that some of these pieces weren't found, if any.
pub fn admission(rows: [SheetRow]) -> Text? {
  pieces = rows.sum(row => row.not_found)
  if pieces == 0 { return none }
  "{pieces.with_noun("piece above wasn't", "pieces above weren't")} found when the tunnel was searched"
}

// Says how an entry ended the clearance before it.
pub view Ending(entry: ShownEntry) {
  number = entry.ended_clearance else return

  <p class="ending">
    match (entry.action, entry.subject) {
      (:withdrew, _) => "{entry.made.name} withdrew clearance {number}: “{entry.note}”"
      (:restarted, _) => {
        "Clearance {number} ended when the server restarted. "
        "Entries may be missing, so search the tunnel before signing again."
      }
      (:unsaved, _) => {
        "Clearance {number} ended when an entry couldn't be saved. "
        "Ask the crew what's missing from the log before signing again."
      }
      (
        _,
        :clearance(next),
      ) => "{entry.made.name} replaced clearance {number} with clearance {next}."
      (
        _,
        :item(_, name, _),
      ) => "Clearance {number} was canceled when {entry.made.name} {entry.action.verb} “{name}”."
      (_, :renamed_item(_, before, after)) => {
        "Clearance {number} was canceled when {entry.made.name} {entry.action.verb} "
        "“{before}” to “{after}”."
      }
      // Any other step of a search needs an open one, and then no clearance stands.
      (_, :no_item | :area(_)) => {
        "Clearance {number} was canceled when {entry.made.name} opened a search: “{entry.note}”"
      }
    }
  </p>
}

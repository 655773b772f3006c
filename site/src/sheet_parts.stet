// The views of a count sheet, which is either the live one or a signed one.
import ../../src/clearances { SheetRow }

// No item can have more out than in, so these totals only balance when every item does.
pub view Balance(rows: List<SheetRow>) {
  <dl class="balance">
    <Term label="Carried in" pieces={rows.sum(row => row.carried_in)}/>
    <Term label="Carried out" pieces={rows.sum(row => row.carried_out)}/>
    <Term label="Confirmed fixed" pieces={rows.sum(row => row.confirmed)}/>
    <Term label="Unaccounted for" pieces={rows.sum(row => row.unaccounted)}/>
  </dl>
}

view Term(label: Str, pieces: Int) {
  <div><dt>{label}</dt><dd>{pieces.with_commas()}</dd></div>
}

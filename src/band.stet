// What `frechet` and `pairing` keep of a table, as they fill it in a row at a time.
import ./range { Range }

// The latest row. Each cell outside `reached` breaks a limit, so the next row needs only the cells
// that `reached` can lead to. Similar routes keep that range narrow.
pub data Band<Cell> { cells: List<Cell>, reached: Range }

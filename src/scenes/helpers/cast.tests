// The rows that the scenes send.
import /src/model { Row }

pub fn plain_row(id: Str, name: Str, mailbox: Str) -> Row {
  Row { id, name, email: "{mailbox}@example.com" }
}

pub const ann = plain_row("p1", "Ann", "ann")
pub const bo = plain_row("p2", "Bo", "bo")
pub const cy = plain_row("p3", "Cy", "cy")
pub const di = plain_row("p4", "Di", "di")
pub const zed = plain_row("c1", "Zed", "zed")
pub const ipek = Row { ..plain_row("p1", "İpek", "İPEK"), groups: ["İK"] }

pub const ann_as_contractor = Row { ..ann, id: "c1", title: "Temp", agency: "Acme" }
pub const doubtful_ann = Row { ..ann_as_contractor, name: "A. Lee" }

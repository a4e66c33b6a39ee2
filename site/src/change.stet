// What has just happened to a stitch. The cloth, the pops and the sounds all follow these.
import ./fabric { Fabric }

pub type ChangeKind = dropped | hooked | pulled | knitted_back
pub data Change { kind: ChangeKind, id: Size, row: Size }

pub fn Change.new(kind: ChangeKind, fabric: Fabric, id: Size) -> Change {
  Change { kind, id, row: fabric.stitches[id].row }
}

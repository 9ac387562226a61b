// A ridge points toward the guests, and a valley away from them.
pub type Fold = ridge | valley

pub type Pleats = Int where least_pleats <= it <= most_pleats
pub const least_pleats = 8
pub const most_pleats = 24

// The fan's creases from left to right. The first and the last are the sheet's two straight edges.
// Both the folded fan and the printed fold lines are made from this list.
pub fn folds(pleats: Pleats) -> List<Fold> {
  claim result.size == 2 * pleats + 1
  claim every i in 1..result.size { result[i] != result[i - 1] }

  // Both edges lie back, where they can be glued to the stand.
  claim result[0] == :valley and result[2 * pleats] == :valley

  List.filled_by(2 * pleats + 1, i => if i % 2 == 0 { Fold.valley } else { Fold.ridge })
}

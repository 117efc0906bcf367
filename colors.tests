// Features for generated tests. With only three, moves often name the same one.

pub type Color = red | green | blue
pub type Colors = List<Color> where it.size <= 3

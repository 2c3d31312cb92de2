// The jars' places on the counter. The code counts them from 0, and the page shows them from 1.

pub const jar_count = 4

pub type JarIndex = Int where 0 <= it < jar_count

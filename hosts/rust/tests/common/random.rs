//! Random numbers that a seed repeats.

pub struct Random(pub u64);

impl Random {
    fn step(&mut self) -> u64 {
        self.0 = self.0.wrapping_mul(6364136223846793005).wrapping_add(1442695040888963407);
        self.0
    }

    pub fn any_u64(&mut self) -> u64 {
        let state = self.step();
        (state ^ state >> 32).wrapping_mul(0x9e3779b97f4a7c15)
    }

    /// This draws only 31 bits, so a wider range needs `any_u64`.
    pub fn below(&mut self, limit: usize) -> usize {
        assert!(limit <= 1 << 31);
        (self.step() >> 33) as usize % limit
    }

    pub fn pick<T: Clone>(&mut self, items: &[T]) -> T {
        items[self.below(items.len())].clone()
    }
}

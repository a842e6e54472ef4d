expect next_pattern(0, Set()) == 1
expect next_pattern(5, Set.of([5, 6, 7, 9])) == 8
expect next_pattern(999_998, Set.of([999_998])) == 999_999
expect next_pattern(999_998, Set.of([999_998, 999_999, 1])) == 2
expect next_pattern(7, Set.of(List.filled_by(999_999, i => i + 1))) == 8

// The calendar that the tests count in. A scene starts on day -2.

pub fn noon(day: Int) -> Moment { Moment.from_seconds(1_804_075_200) + 24h * day }

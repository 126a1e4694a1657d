// What stands in each kind of room. A room is 120 units wide, and its floor is at 86.
import ../life/households { Household }
import ./dyes { blue, brown, cream, gold, green, indigo, ink, orange, rust, sky }
import ./tools { Pen, stamp }

pub fn draw(pen: Pen, household: Household) {
  match household {
    :kitchen => stamp(pen, [
      (indigo, "M38 86l3-13h20l3 13Z"),
      (gold, "M45 84q0-6 3-8l2 4 3-5q5 5 4 9Z"),
      (rust, "M38 58h26v3h-2q4 12-11 12t-11-12h-2Z"),
      (brown, "M81 68h14l-4 12 3 6h-12l3-6Z"),
    ])
    :nap => stamp(pen, [
      (brown, "M10 86V40h3v46ZM107 86V40h3v46Z"),
      (cream, "M13 44Q60 84 107 44Q60 112 13 44Z"),
      (orange, "M26 58Q60 82 94 58Q60 90 26 58Z"),
      (rust, "M78 86q0-5 9-2v2ZM90 86q0-5 9-2v2Z"),
    ])
    :band => stamp(pen, [
      (rust, "M30 62h18q0 10-6 13l4 11h-14l4-11q-6-3-6-13Z"),
      (cream, "M29 59h20v4h-20ZM32 64l3 7 4-7 4 7 3-7Z"),
      (ink, "M76 86V48h1v38ZM71 86l5-4 6 4ZM75 42a3 3 0 1 0 .1 0Z"),
    ])
    :bath => stamp(pen, [
      (gold, "M90 64V34q0-9-13-9v3q10 0 10 6v30ZM69 33q7-13 13 0Z"),
      (gold, "M28 86l3-7h7l-5 7ZM84 86l-3-7h-7l5 7Z"),
      (cream, "M20 62h72q0 20-18 20h-36q-18 0-18-20Z"),
      (sky, "M17 60h78v5h-78Z"),
      (rust, "M100 46h12v22h-12Z"),
    ])
    :committee => stamp(pen, [
      (cream, "M45 18h30v22h-30Z"),
      (rust, "M49 37v-6h5v6ZM57 37v-10h5v10ZM65 37v-15h5v15Z"),
      (brown, "M12 86v-8h4v8ZM104 86v-8h4v8Z"),
      (green, "M7 64h106v15h-106Z"),
      (cream, "M13 66h12v7h-12ZM38 66h12v7h-12ZM70 66h12v7h-12ZM95 66h12v7h-12Z"),
    ])
    :hens => stamp(pen, [
      (brown, "M40 86V60h3v26ZM77 86V60h3v26Z"),
      (cream, "M38 42h44v20h-44Z"),
      (rust, "M32 43l28-17 28 17Z"),
      (ink, "M44 60v-7q6-9 12 0v7ZM64 60v-7q6-9 12 0v7Z"),
      (gold, "M50 53q5 7 0 7t0-7ZM70 53q5 7 0 7t0-7Z"),
    ])
    :dance => stamp(pen, [
      (sky, "M22 76V38q38-22 76 0v38Z"),
      (cream, "M34 56l16-20h4l-16 20ZM70 62l18-22h3l-18 22Z"),
      (brown, "M8 62h104v3h-104Z"),
    ])
    :diner => stamp(pen, [
      (brown, "M100 86V52h-3v18h-13v16h2v-13h11v13ZM58 86V70h4v16Z"),
      (cream, "M42 62h36l2 11h-40Z"),
      (rust, "M58.5 62V51h3v11Z"),
      (gold, "M60 42q5 8 0 8t0-8Z"),
      (blue, "M44 58h11l-2 4h-7Z"),
    ])
    :garden => stamp(pen, [
      (green, "M18 72Q2 56 7 42Q17 50 18 72Q12 42 21 28Q28 46 18 72Q22 52 33 48Q32 64 18 72Z"),
      (
        green,
        "M103 72V44h1v28ZM103 66q-12-2-11-11q10 1 11 11ZM104 62q11-2 10-11q-9 1-10 11ZM64 76q-10-8-7-14q6 3 7 14q1-12 8-15q2 8-8 15Z",
      ),
      (gold, "M103 29l3 5 6-1-2 6 4 4-6 2-1 6-4-4-5 4v-6l-6-3 5-4-1-6 5 2Z"),
      (rust, "M9 72h18l-3 14h-12ZM95 72h17l-3 14h-11ZM58 76h13l-2 10h-9ZM103 37a3 3 0 1 0 .1 0Z"),
    ])
    :tailor => stamp(pen, [
      (brown, "M32 66h42v3h-3v17h-3v-17h-30v17h-3v-17h-3Z"),
      (ink, "M38 66v-3h16v-8h-10v4h-5v-10h22v17Z"),
      (gold, "M63 49a4 4 0 1 0 .1 0ZM48 49v-5h4v5Z"),
      (rust, "M77 86l2-36h5l-1 36Z"),
    ])
    :salon => stamp(pen, [
      (gold, "M78 30a10 15 0 1 0 .1 0Z"),
      (sky, "M78 33a7 12 0 1 0 .1 0Z"),
      (brown, "M68 66h21v3h-3v17h-2v-17h-11v17h-2v-17h-3Z"),
      (green, "M71 66v-6h4v6ZM82 66v-5h4v5Z"),
    ])
    :playroom => stamp(pen, [
      (rust, "M51 86V76h10v10ZM57 66V56h10v10Z"),
      (sky, "M62 86V76h10v10Z"),
      (gold, "M55 76V66h11v10Z"),
      (green, "M55 56l7-10 7 10Z"),
      (cream, "M86 26l9 8-9 13-9-13ZM86 26v21M77 34h18"),
    ])
    :stargazer => stamp(pen, [
      (ink, "M78 52V36q15-22 30 0v16Z"),
      (gold, "M96 30a6 6 0 1 0 6 8a5 5 0 0 1-6-8Z"),
      (brown, "M58 48l-11 38h3l9-30 9 30h3l-10-38Z"),
      (gold, "M44 46l30-15 4 9-32 10Z"),
    ])
    :goat => stamp(pen, [
      (brown, "M38 62h76v3h-76ZM38 74h76v3h-76Z"),
      (cream, "M42 86V58l3-4 3 4v28ZM60 86V58l3-4 3 4v28ZM78 86V58l3-4 3 4v28Z"),
      (gold, "M86 86q2-22 10-26l2-6 3 5 5-4v6q8 7 9 25Z"),
    ])
  }
}

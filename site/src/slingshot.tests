fn pulled(x: F64, y: F64) -> Shot? { Pull { from: Vector {}, to: Vector { x, y } }.shot() }

expect pulled(0.0, 85.0) == Shot { aim: 0, power: 50 }
expect pulled(60.0, 80.0) == Shot { aim: -37, power: 60 }
expect pulled(-900.0, 0.0) == Shot { aim: 90, power: 100 }
expect pulled(0.0, 10.1) == Shot { aim: 0, power: 1 }
expect pulled(6.0, 8.0) is none

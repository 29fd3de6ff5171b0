use std::process::Command;

#[test]
fn the_demo_tells_its_story() {
    let output = Command::new(env!("CARGO_BIN_EXE_launch")).output().unwrap();
    assert!(output.status.success());
    assert_eq!(String::from_utf8(output.stdout).unwrap(), include_str!("demo.txt"));
}

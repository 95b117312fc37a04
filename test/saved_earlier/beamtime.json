{"sample_change_seconds": 600, "spot_move_seconds": 60, "samples": [{"name": "p", "edge_ev": 7112, "scan_seconds": 300, "target_noise": 0.001}, {"name": "q", "edge_ev": 7112, "scan_seconds": 300, "target_noise": 0.001}, {"name": "s", "edge_ev": 7112, "scan_seconds": 300, "target_noise": 0.001}]}
